// The modes that have been flown, and how the total compares with the best that could be done.
import fields
import extra/data_table
import ../desk
import ../rules/generator { first_year }
import ../rules/mission { Mission, Stint }
import ../rules/score { Score }
import ../wording { gigabits, year_span, years }
import ./device_icons { DeviceIcons, HeaterKey }

data Entry { first: Int, span: Text, bits: Int }
Entry is fields.Fields

pub view FlightLog() {
  live stints = desk.mission.stints()
  live columns = [
    data_table.column("span", "Years"),
    data_table.column("mode", "Running", has_data: false),
    data_table.column("bits", "Sent home"),
  ]
  live entries = data_table.table(
    @stints.map(stint => entry_for(desk.mission, stint)),
    entry => entry.span,
    @columns,
  )

  <Scorecard/>
  <data_table.Table table={@entries} label="Flight log" cards={false} class="log">
    view cell(entry, field) {
      match field {
        "span" => "{entry.span}"
        "bits" => "{gigabits(entry.bits)}"
        else => if @stints.first_where(stint => stint.first == entry.first) is some(stint) {
          <DeviceIcons mode={stint.mode} is_tab_stop={true}/>
        }
      }
    }
  </data_table.Table>
  <HeaterKey/>
}

fn entry_for(mission: Mission, stint: Stint) -> Entry {
  span = if stint.last == mission.year() {
    "Since {stint.first}"
  } else {
    year_span(stint.first, stint.last)
  }

  Entry { first: stint.first, span, bits: mission.bits_sent_in(stint) }
}

view Scorecard() {
  live score = Score.of(desk.mission)

  <div class="score">
    if desk.is_last_year {
      <h3>"You kept the Petrel going for {years(desk.year - first_year + 1)}."</h3>
    }
    if @score is some(score) {
      <p>
        <b>{gigabits(score.bits)}</b>
        " sent through {desk.year - 1}. That's "
        <b>"{score.share}%"</b>
        " of the {gigabits(score.perfect_bits)} that a perfect flight to {desk.year} would send."
      </p>
      <progress aria-label="Share of a perfect flight" max="100" value={score.share}></progress>
    } else {
      <p>"Nothing has been flown yet."</p>
    }
  </div>
}
