// Runs the whole program on a simulated machine. Each running program is a window.
import extra/tui
import server/scenarios { HostProcess, main_host, start_command, wait }

// With an empty name, the window keeps its table in captable.json.
pub fn open_window(file: Str) -> HostProcess {
  window = start_command(file, has_terminal: true)
  wait(1s)
  window
}

// Saves the example in a new file, sold for $50m on 2027-01-08, and leaves its window open.
pub fn start_example(file: Str) -> HostProcess {
  window = open_window(file)
  press(window, "ep50m\r2027-01-08\r")
  window
}

// Types the keys, and leaves time for a save.
pub fn press(window: HostProcess, keys: Str) {
  window.type_text(keys)
  wait(1s)
}

pub fn screen_of(window: HostProcess) -> Text {
  var pane = tui.Pane.new(80, 24, 0)
  _ = pane.push(window.terminal_output().bytes)
  pane.frame(0).text()
}

pub fn tabs_of(window: HostProcess) -> Text { screen_of(window).lines()[0] }

// Quits, and expects that nothing was left unsaved.
pub fn quit(window: HostProcess) {
  press(window, "q")
  expect window.exit_code() == 0
}

// Whether the file opens with this in the owner's row, on the screen that has that key.
pub fn opens_with(file: Str, key: Str, owner: Str, cell: Str) -> Bool {
  window = open_window(file)
  press(window, key)
  screen = screen_of(window)
  quit(window)
  screen.lines().any(line => line.starts_with(" {owner} ") and line.contains(" {cell}"))
}

pub fn file_names() -> List<Text> { main_host().edit_disk(disk => disk.files.keys().sorted()) }
