// The frame around the screens, and the keys that work on all of them.
import extra/term_ui as ui
import extra/tui { Run, Style }
import ./app { App, Screen }
import ./screens/entry_list
import ./screens/form_dialog
import ./screens/ownership
import ./screens/payouts

pub fn show(edit state: App, file_name: Str) {
  // A notice lasts until the next key.
  ui.intercept_keys(_ => {
    state.notice.clear()
    false
  })

  ui.column(padding: (1, 0), () => {
    top_line(edit state, file_name)
    ui.separator()
    current_screen(edit state)
    if not state.notice.is_empty() { ui.text(state.notice, style: Style { color: :yellow }) }
    if state.save_problem is some(problem) {
      ui.text("Not saved: {problem}", style: ui.theme().error)
    }

    ui.key_help()
    shared_keys(edit state)
  })

  form_dialog.show(edit state)
}

// Each tab has a space on either side of its title, and a gap after it.
const tabs_width = Screen.all.sum(screen => screen.title.size + 3)

// The file's name only gets the room that the tabs leave.
fn top_line(edit state: App, file_name: Str) {
  ui.with_size(height: :fixed(1), (room, _) => ui.row(gap: 1, () => {
    screen_tabs(edit state)
    if room > tabs_width {
      ui.label(file_name, style: ui.theme().muted, align: :right, width: :fill)
    }
  }))
}

// The library's tabs would take Left and Right, which the screens need.
fn screen_tabs(edit state: App) {
  ui.row(
    gap: 1,
    () => for screen in Screen.all {
      ui.row(() => {
        is_open = screen == state.screen
        ui.label(" {screen.title} ", style: Style { reverse: is_open, bold: is_open })
        if ui.is_pressed(:char(screen.key)) or ui.is_clicked() {
          (state.screen, state.open_grants) = (screen, none)
        }
      })
    },
  )
}

fn current_screen(edit state: App) {
  if state.version.history.entries.is_empty() { return welcome(edit state) }
  match state.screen {
    :ownership => ownership.show(edit state)
    :entries => entry_list.show(edit state)
    :sale => payouts.show(edit state)
  }
}

fn welcome(edit state: App) {
  ui.column(height: :fill, gap: 1, padding: (2, 1), () => {
    ui.text("See what an investment offer means before you sign it.", style: Style { bold: true })
    ui.text("Press s to enter each founder's shares, g for grants and r for rounds.")
    ui.text("Or press e to explore an example.")
  })

  if ui.is_pressed(:char('e'), help: "example") { state.load_example() }
}

fn shared_keys(edit state: App) {
  var help = List<Run>()
  if shortcut(edit help, 's', "add shares") { state.open_form(:shares) }
  if shortcut(edit help, 'g', "add grant") { state.open_form(:grant) }
  if shortcut(edit help, 'r', "add round") { state.open_form(:round) }
  if shortcut(edit help, 'p', "sale price") { state.edit_sale() }
  if shortcut(edit help, 'c', "copy") { state.open_form(:save_copy) }
  if shortcut(edit help, 'u', "undo") { state.undo() }
  if shortcut(edit help, 'q', "quit") { ui.quit() }
  ui.styled_text(help)
}

// These keys have their own line of help, which leaves `ui.key_help` for those of the open screen.
fn shortcut(edit help: List<Run>, key: Char, action: Str) -> Bool {
  help.push(Run { text: "{key}", style: Style { bold: true } })
  help.push(Run { text: " {action}  ", style: ui.theme().muted })
  ui.is_pressed(:char(key))
}
