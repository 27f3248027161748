// A plain table of figures that are already in words.
import extra/data_table
import ../sheet { Section }

// No section has this many rows, so the table needs no buttons for paging.
const one_page = data_table.Query { page_size: 100 }

pub view Figures(section: Section) {
  live columns = List.filled_by(section.headings.size, i => {
    data_table.column(
      "{i}",
      section.headings[i],
      numeric: i > 0,
      cell_class: if i == 0 { "wrap" } else { none },
      has_data: false,
    )
  })

  live figures = data_table.table(section.rows, row => row.cells[0], @columns, one_page)

  if section.rows.is_empty() {
    <p class="muted">{section.note}</p>
  } else {
    <data_table.Table table={@figures} label={section.title} cards={false} class="figures">
      view cell(row, field) {
        {row.cells[field.to_int() else panic("a column is named by its place")]}
      }
    </data_table.Table>
  }
}
