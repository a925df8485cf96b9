// The dialog in which a form is filled in.
import extra/term_ui as ui
import extra/tui { Style }
import /src/app { App }
import /src/form { Form }

pub fn show(edit state: App) {
  edit current = state.form else return
  var is_submitted = false, is_canceled = false
  ui.dialog(
    "form",
    current.kind.title,
    width: :fixed(68),
    () => ui.column(gap: 1, padding: (1, 0), () => {
      ui.column(() => is_submitted = inputs(edit current))
      advice(current)
      is_canceled = ui.is_pressed(:escape)
      ui.text("Enter next or save   ↑↓ move   Ctrl-U clear   Esc cancel", style: Style {
        dim: true,
      })
    }),
  )

  if is_canceled { state.form = none }
  if is_submitted and state.submit_form() is some(faulty) { ui.focus(faulty.name) }
}

// Enter goes on to the next blank field. If there's none, this returns true.
fn inputs(edit current: Form) -> Bool {
  fields = current.typed.keys()
  var is_submitted = false
  for at, field in fields {
    ui.row(() => {
      ui.label(field.label, style: Style { bold: ui.has_focus(field.name) }, width: :fixed(21))
      placeholder = current.default_text(field)
      if ui.text_input(field.name, edit current.typed[field], placeholder: placeholder) {
        blank = fields[at + 1..].first_where(later => current.typed[later].is_blank())
        if blank is some(next) { ui.focus(next.name) } else { is_submitted = true }
      }
    })

    if ui.has_changed(field.name, current.typed[field]) { current.problem.clear() }
  }

  focused = fields.find_where(field => ui.has_focus(field.name)) else 0
  if ui.is_pressed(:up) { ui.focus(fields[max(focused - 1, 0)].name) }
  if ui.is_pressed(:down) { ui.focus(fields[min(focused + 1, fields.size - 1)].name) }
  is_submitted
}

fn advice(current: Form) {
  if not current.problem.is_empty() { return ui.text(current.problem, style: ui.theme().error) }

  // The height is fixed so that the dialog stays still as the focus moves.
  ui.column(
    height: :fixed(2),
    () => for field, _ in current.typed {
      if ui.has_focus(field.name) { ui.text("Type {field.expected}.") }
    },
  )
}
