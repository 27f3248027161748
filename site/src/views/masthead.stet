// The page's title, and where the mission stands.
import icons { Icon }
import ../desk
import ../rules/downlink { distance }
import ../wording { gigabits }
import ./sheet_dialog { SheetDialog }

pub view Masthead() {
  var shows_sheet = false

  <header class="masthead">
    <hgroup>
      <h1>"Petrel"</h1>
      <p>"Its generator is fading. Keep the fuel warm, and send home all you can."</p>
    </hgroup>
    <dl class="standing">
      <div><dt class="eyebrow">"Year"</dt><dd>{desk.year}</dd></div>
      <div><dt class="eyebrow">"From home"</dt><dd>"{distance(desk.year)} AU"</dd></div>
      <div>
        <dt class="eyebrow">"Sent so far"</dt>
        <dd class="total">{gigabits(desk.mission.bits_sent())}</dd>
      </div>
    </dl>
    <div class="tools">
      <button on.click={@shows_sheet = true}><Icon name={icons.file_text}/>"Mode sheet"</button>
    </div>
    if @shows_sheet { <SheetDialog on.close={@shows_sheet = false}/> }
  </header>
}
