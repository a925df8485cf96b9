// These tests open one file in two windows, with the whole program on a simulated machine.
import server/scenarios { HostProcess, read_file }
import ./copies { opens_with, quit, start_first, value_series_a_at }
import ./driver { right }
import ./main
import ./sessions { press, screen_of, start_on }

fn two_windows() -> (HostProcess, HostProcess) {
  quit(start_first())
  (start_on("first.json"), start_on("first.json"))
}

fn quit_unsaved(program: HostProcess) {
  expect screen_of(program).contains("Not saved: another program has changed the file")
  press(program, "q")
  expect program.exit_code() == 1 and program.stdout().contains(`"owner": "Ada"`)
}

test "a change isn't overwritten by a window that once tried to save the same one" with scenarios {
  scenarios.run(main.main, autostart: false, () => {
    (a, b) = two_windows()
    press(a, value_series_a_at("30m"))
    press(b, value_series_a_at("32m"))
    press(b, "u")
    press(a, value_series_a_at("32m"))
    if each(false, true) {
      press(b, "csecond.json\r")
      quit(b)
      expect opens_with("second.json", "3", "Ada", "$15,927,945.80")
    } else {
      quit_unsaved(b)
    }

    quit(a)
    expect opens_with("first.json", "3", "Ada", "$17,211,921.70")
  })
}

test "a sale isn't overwritten by a window that has passed through its date" with scenarios {
  scenarios.run(main.main, autostart: false, () => {
    (a, b) = two_windows()
    for program in [a, b] { press(program, "3") }
    press(a, right)

    // If the keys come apart, the first one makes the very change that's in the file.
    if each(false, true) {
      press(b, right)
      press(b, right)
    } else {
      press(b, right.repeat(2))
    }

    press(b, right)
    press(a, right)
    quit(a)
    quit_unsaved(b)
    expect read_file("first.json")?.contains("2027-03-08") == true
  })
}

test "a window that has found a change doesn't save once that's undone" with scenarios {
  scenarios.run(main.main, autostart: false, () => {
    (a, b) = two_windows()
    press(a, value_series_a_at("30m"))
    press(b, value_series_a_at("32m"))
    press(a, "u")
    quit_unsaved(b)
    quit(a)
    expect opens_with("first.json", "3", "Ada", "$15,927,945.80")
  })
}

test "a copy says so if another window has changed the old file" with scenarios {
  scenarios.run(main.main, autostart: false, () => {
    (a, b) = two_windows()
    press(a, value_series_a_at("32m"))
    press(b, "csecond.json\r")
    expect screen_of(b).contains("doesn't hold this table: another program has changed the file.")
    for program in [a, b] { quit(program) }
    expect opens_with("first.json", "3", "Ada", "$17,211,921.70")
    expect opens_with("second.json", "3", "Ada", "$15,927,945.80")
  })
}
