// A table whose last row is a total, which stays in sight as the others scroll.
import extra/term_ui as ui

// A shorter table needs all of its room for the rows that scroll.
const least_height = 5
const scrollbar_width = 1

// The arguments and the result are those of `ui.table_list`.
pub fn show(
  name: Str,
  columns: [ui.TableColumn],
  count: Size,
  selected: Size,
  width: ui.Length = :fill,
  cell: fn(Size, Size),
) -> Size {
  require count > 0

  var next = selected
  ui.with_size(width: width, (room, height) => {
    next = ui.table_list(name, columns, count, selected, (row, column) => cell(row, column))

    // The total stays in the list, where it can be selected. This stands in until it's scrolled to.
    (_, end) = ui.visible_items(name)
    if end < count and height >= least_height {
      pinned_row(columns, max(room - scrollbar_width, 0), column => cell(count - 1, column))
    }
  })

  next
}

fn pinned_row(columns: [ui.TableColumn], width: Size, cell: fn(Size)) {
  ui.row(
    width: :fixed(width),
    gap: 1,
    () => for at, column in columns { ui.column(width: column.width, () => cell(at)) },
  )
}
