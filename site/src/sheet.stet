// What any sheet is made of. It's put together once, as words, so that the screen and the file
// can't disagree.
import fields
import ./rules/generator { Year }
import ./rules/switching { Order }
import ./wording { already_in_mode, milliwatts, numbered_step }

// The first cell names the row, and is unique in its section.
pub data Row { cells: List<Text> }
pub Row is fields.Fields

// A warning has to stand out, even on paper and without color.
pub type Line = plain(Text) | warning(Text)

// A section's lines come before its rows, and its subsections after. One that has no rows shows its
// note.
pub data Section {
  key title: Text,
  lines: List<Line> = [],
  headings: List<Text> = [],
  rows: List<Row> = [],
  note: Text = "",
  subsections: List<Section> = [],
}

pub data Sheet {
  title: Text,
  file_name: Text,
  verdict: Text,
  is_failing: Bool,
  faults: List<Text>,
  sections: List<Section>,
}

// Lists an order's commands in this section, and under them its back-out. `before` names the mode
// that the order starts from.
pub fn Section.with_order(
  self,
  order: Order,
  year: Year,
  back_out_title: Str,
  before: Str,
) -> Section {
  if order.steps.is_empty() { return Section { ..self, note: already_in_mode } }
  Section {
    ..self,
    headings: step_headings,
    rows: step_rows(order),
    subsections: [back_out_section(order, year, back_out_title, before)],
  }
}

fn back_out_section(order: Order, year: Year, title: Str, before: Str) -> Section {
  // The order starts from a mode that's viable in its year.
  back = order.back_out() catch _ { panic("every viable mode can be started, even from nothing") }
  var lines: List<Line> = [:plain("To go back to {before} in {year}, if something misbehaves.")]
  if not back.is_retraced {
    lines.push(
      :plain("Retracing the order would take more power than there is, so this goes another way.")
    )
  }

  Section { title, lines, headings: step_headings, rows: step_rows(back.order) }
}

const step_headings: List<Text> = ["Step", "Demand", "Spare"]

fn step_rows(order: Order) -> List<Row> {
  List.filled_by(order.steps.size, i => {
    demand = order.steps[i].demand()
    spare = order.available - demand
    Row { cells: [numbered_step(order, i), milliwatts(demand), milliwatts(spare)] }
  })
}

// Lays the sheet out as plain text, in columns.
pub fn Sheet.text(self) -> Text {
  var lines = [@title.upper_ascii(), "", @verdict] + @faults
  for section in @sections.flat_map(it => [it] + it.subsections) {
    lines += ["", section.title.upper_ascii()] + section.lines.map(line_text)
    if section.rows.is_empty() {
      lines.push(section.note)
    } else {
      lines.push(in_columns(section.headings))
      lines += section.rows.map(row => in_columns(row.cells))
    }
  }

  lines.join("\n") + "\n"
}

fn line_text(line: Line) -> Text {
  match line {
    :plain(words) => words
    :warning(words) => "!!! {words} !!!"
  }
}

fn in_columns(cells: [Text]) -> Text {
  cells[0].pad_end(38) + cells[1..].map(cell => cell.pad_start(14)).join("")
}
