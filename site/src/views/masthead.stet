// The page's title, and where the mission stands.
import icons { Icon }
import widgets/dialog
import widgets/toasts
import ../desk
import ../rules/downlink { distance }
import ../wording { gigabits }
import ./documents

pub view Masthead() {
  <header class="masthead">
    <hgroup>
      <h1>"Petrel"</h1>
      <p>"Its generator is fading. Keep the fuel warm, and send home all you can."</p>
    </hgroup>
    <dl class="standing">
      <div><dt class="eyebrow">"Year"</dt><dd>{desk.year}</dd></div>
      <div><dt class="eyebrow">"From home"</dt><dd>"{distance(desk.year)} AU"</dd></div>
      <div>
        <dt class="eyebrow">"Sent so far"</dt>
        <dd class="total">{gigabits(desk.mission.bits_sent())}</dd>
      </div>
    </dl>
    <div class="tools">
      <Tool label="Undo" disabled={not desk.can_undo} on.click={desk.undo_change()}>
        <Icon name={icons.undo_2}/>
      </Tool>
      <Tool label="Redo" disabled={not desk.can_redo} on.click={desk.redo_change()}>
        <Icon name={icons.redo_2}/>
      </Tool>
      <Tool label="Start over" disabled={desk.is_fresh} on.click={ask_to_start_over()}>
        <Icon name={icons.rotate_ccw}/>
      </Tool>
      <Tool label="Handbook" on.click={documents.open(:handbook)}><Icon name={icons.book_open}/></Tool>
      <button on.click={documents.open(:mode_sheet)}><Icon name={icons.file_text}/>"Mode sheet"</button>
    </div>
  </header>
}

view Tool(label: Str, children: view(), ...button) {
  <button class="ghost icon" aria-label={label} data-tip={label} ...>children()</button>
}

action ask_to_start_over() {
  skip if running

  is_confirmed = await dialog.confirm(
    "Start over?",
    detail: "Your flight has reached {desk.year}. Undo can bring it back, but not after a reload.",
    accept: "Start over",
    is_destructive: true,
  )
  if not is_confirmed { return }

  desk.start_over()
  toasts.show("It's {desk.year} again. Undo brings your flight back.")
}

// The question names a year, which another tab may change while it's being asked.
task withdraw_question {
  restart on desk.year

  ask_to_start_over.stop()
}
