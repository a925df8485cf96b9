// These tests open one file in two windows, with the whole program on a simulated machine.
import server/scenarios { HostProcess, read_file, wait }
import ./driver { right, sell_for, value_series_a_at }
import ./machine { open_window, opens_with, press, quit, screen_of, start_example }
import ./main

fn two_windows() -> (HostProcess, HostProcess) {
  quit(start_example("first.json"))
  (open_window("first.json"), open_window("first.json"))
}

fn quit_unsaved(window: HostProcess) {
  expect screen_of(window).contains("Not saved: another program has changed the file")
  press(window, "q")
  expect window.exit_code() == 1 and window.stdout().contains(`"owner": "Ada"`)
}

test "of two windows that are changed at once, one saves and the other says that it can't"
    with scenarios {
  scenarios.run(main.main, autostart: false, () => {
    windows = [open_window("offer.json"), open_window("offer.json")]
    names = ["Ada", "Ben"]
    for at, window in windows { window.type_text("s{names[at]}\r100\r") }
    wait(1s)

    saved = read_file("offer.json") else panic("neither saved")
    (winner, loser) = if saved.contains("Ada") { (0, 1) } else { (1, 0) }
    expect saved.contains(names[winner]) and not saved.contains(names[loser])
    expect not screen_of(windows[winner]).contains("Not saved")
    expect screen_of(windows[loser]).contains("Not saved: another program has changed the file")

    for window in windows { press(window, "q") }
    expect windows[winner].exit_code() == 0 and read_file("offer.json") == saved
    expect windows[loser].exit_code() == 1
    expect windows[loser].stdout().contains("\"owner\": \"{names[loser]}\"")
  })
}

test "a change isn't overwritten by a window that once tried to save the same one" with scenarios {
  scenarios.run(main.main, autostart: false, () => {
    (a, b) = two_windows()
    press(a, value_series_a_at("30m"))
    press(b, value_series_a_at("32m"))
    press(b, "u")
    press(a, value_series_a_at("32m"))
    if each(false, true) {
      press(b, "csecond.json\r")
      quit(b)
      expect opens_with("second.json", "3", "Ada", "$15,927,945.80")
    } else {
      quit_unsaved(b)
    }

    quit(a)
    expect opens_with("first.json", "3", "Ada", "$17,211,921.70")
  })
}

test "a sale isn't overwritten by a window that has passed through its date" with scenarios {
  scenarios.run(main.main, autostart: false, () => {
    (a, b) = two_windows()
    for window in [a, b] { press(window, "3") }
    press(a, right)

    // If the keys come apart, the first one makes the very change that's in the file.
    if each(false, true) {
      press(b, right)
      press(b, right)
    } else {
      press(b, right.repeat(2))
    }

    press(b, right)
    press(a, right)
    quit(a)
    quit_unsaved(b)
    expect read_file("first.json")?.contains("2027-03-08") == true
  })
}

test "a window that has found a change doesn't save once that's undone" with scenarios {
  scenarios.run(main.main, autostart: false, () => {
    (a, b) = two_windows()
    press(a, value_series_a_at("30m"))
    press(b, value_series_a_at("32m"))
    press(a, "u")
    quit_unsaved(b)
    quit(a)
    expect opens_with("first.json", "3", "Ada", "$15,927,945.80")
  })
}

test "a window that makes the very change that another has saved says that it can't save"
    with scenarios {
  scenarios.run(main.main, autostart: false, () => {
    (a, b) = two_windows()
    for window in [a, b] { press(window, sell_for("15m")) }
    quit_unsaved(b)
    quit(a)
  })
}

test "a change that's undone before another window looks doesn't stop that one's save"
    with scenarios {
  scenarios.run(main.main, autostart: false, () => {
    (a, b) = two_windows()
    press(a, sell_for("15m"))
    press(a, "u")
    press(b, sell_for("20m"))
    for window in [a, b] {
      expect not screen_of(window).contains("Not saved")
      quit(window)
    }

    expect opens_with("first.json", "3", "Ada", "$5,765,765.77")
  })
}

test "a copy says so if another window has changed the old file" with scenarios {
  scenarios.run(main.main, autostart: false, () => {
    (a, b) = two_windows()
    press(a, value_series_a_at("32m"))
    press(b, "csecond.json\r")
    expect screen_of(b).contains("doesn't hold this table: another program has changed the file.")
    for window in [a, b] { quit(window) }
    expect opens_with("first.json", "3", "Ada", "$17,211,921.70")
    expect opens_with("second.json", "3", "Ada", "$15,927,945.80")
  })
}
