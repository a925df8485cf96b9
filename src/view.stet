// The frame around the screens, and the keys that work on all of them.
import extra/term_ui as ui
import ./app { App }
import ./screens/ownership

pub fn show(edit state: App) {
  ui.column(padding: (1, 0), () => {
    ownership.show(edit state)
    ui.key_help()
  })

  if ui.is_pressed(:char('q'), help: "quit") { ui.quit() }
}
