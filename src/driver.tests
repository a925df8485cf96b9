// Runs the whole view with no terminal.
import extra/term_ui as ui
import ./app { App }
import ./entries { Entry }
import ./view

pub const down = "\x1b[B"
pub const right = "\x1b[C"
pub const left = "\x1b[D"

pub data Driver { state: App, session: ui.Session }

pub fn Driver.new(entries: List<Entry>, size: (Int, Int) = (80, 24)) -> Driver {
  Driver { state: App(entries), session: ui.Session.new(size) }
}

// Types the keys, and returns the screen as one line, with a single space between its words.
pub fn Driver.press(edit self, keys: Str) -> Text {
  @session.send_keys(keys, uses_alt: false)
  edit state = @state
  frame = @session.render((edit provider) => with ui.View = edit provider { view.show(edit state) })
  frame.text().words().list().join(" ")
}
