// Runs the whole view with no terminal.
import extra/term_ui as ui
import extra/tui
import ./app { App, Version }
import ./entries { Entry }
import ./fixtures { day }
import ./history { History }
import ./view

pub const up = "\x1b[A"
pub const down = "\x1b[B"
pub const right = "\x1b[C"
pub const left = "\x1b[D"
pub const home = "\x1b[H"
pub const escape = "\x1b"
pub const clear = "\x15"

// The keys that select an entry in the list.
pub fn select(row: Int) -> Text { "2{home}{down.repeat(row)}" }

// The keys that change the example's Series A, and the price of a sale that has been entered.
pub fn value_series_a_at(valuation: Str) -> Text { "{select(5)}\r{down}{down}{clear}{valuation}\r" }

pub fn sell_for(price: Str) -> Text { "p{clear}{price}\r" }

pub data Driver { state: App, session: ui.Session, file_name: Text = "t.json" }

pub fn Driver.new(entries: List<Entry>, size: (Int, Int) = (80, 24)) -> Driver {
  Driver {
    state: App(Version { history: Frozen.of(History(entries)), sale: none }, day("2027-01-08")),
    session: ui.Session.new(size),
  }
}

pub fn Driver.entries(self) -> List<Entry> { @state.version.history.entries }

pub fn Driver.frame_after(edit self, keys: Str) -> tui.Frame {
  @session.send_keys(keys)
  edit state = @state
  file_name = @file_name
  @session.render((edit provider) => with ui.View = edit provider {
    view.show(edit state, file_name)
  })
}

// Types the keys, and returns the screen as one line, with a single space between its words.
pub fn Driver.press(edit self, keys: Str) -> Text {
  @frame_after(keys).text().words().list().join(" ")
}

// Reads the whole dollars that follow these words, up to the end of their sentence.
pub fn dollars_after(screen: Str, words: Str) -> Int {
  rest = screen.cut_text("{words}$").1 else panic("the screen doesn't say {words}")
  rest.cut('.').0.replace(",", "").to_int() else panic("that isn't a number")
}
