// The page's title, and where the mission stands.
import ../desk
import ../rules/downlink { distance }
import ../wording { gigabits }

pub view Masthead() {
  <header class="masthead">
    <hgroup>
      <h1>"Petrel"</h1>
      <p>"Its generator is fading. Keep the fuel warm, and send home all you can."</p>
    </hgroup>
    <dl class="standing">
      <div><dt class="eyebrow">"Year"</dt><dd>{desk.year}</dd></div>
      <div><dt class="eyebrow">"From home"</dt><dd>"{distance(desk.year)} AU"</dd></div>
      <div>
        <dt class="eyebrow">"Sent so far"</dt>
        <dd class="total">{gigabits(desk.mission.bits_sent())}</dd>
      </div>
    </dl>
  </header>
}
