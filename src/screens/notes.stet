// The explanation below a table.
import extra/term_ui as ui

const least_table_rows = 4

// `height` is the rows that the table and its notes share. On a short screen the notes give way.
pub fn show(height: Size, paragraphs: fn()) {
  table_rows = max(height / 2, least_table_rows)
  ui.column(height: :at_most(max(height - table_rows, 0)), () => {
    ui.separator()
    paragraphs()
  })
}
