// A slider that ages the probe in the cutaway, without flying it anywhere.
import ../desk
import ../rules/generator { first_year }
import ./chart { across, last_charted_year }

pub view LookAhead() {
  <div class="look-ahead">
    <label for="look-ahead" class="eyebrow">"Look ahead"</label>
    <div class="track">
      <div class="years" aria-hidden="true">
        for year in first_year..=last_charted_year {
          <span
            class.flown={year < desk.year}
            class.viable={desk.year <= year < desk.failure_year}
            class.failing={year == desk.failure_year}
            style.left="{across(year)}%"
          ></span>
        }
      </div>
      <input
        id="look-ahead"
        type="range"
        min={first_year}
        max={last_charted_year}
        value={desk.shown_year}
        on.input={desk.look_ahead_to(value)}
      />
    </div>
    <output for="look-ahead">{desk.shown_year}</output>
  </div>
}
