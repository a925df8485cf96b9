// These tests save copies of a table, with the whole program on a simulated machine.
import file_details
import io
import server/scenarios { HostProcess, main_host, read_file, remove_file, wait, write_file }
import ./disk { Mishap, mode_of }
import ./driver { clear, down, escape, left, select, sell_for, value_series_a_at }
import ./machine {
  file_names, open_window, opens_with, press, quit, screen_of, start_example, tabs_of,
}
import ./main

test "an offer is changed in a copy, and the first file keeps its own" with scenarios {
  scenarios.run(main.main, autostart: false, () => {
    window = start_example("first.json")
    expect tabs_of(window).contains("first.json")
    press(window, "csecond.json\r")
    expect screen_of(window).contains("Saved a copy. You're now working in second.json.")
    expect screen_of(window).contains("$15,927,945.80")
    expect tabs_of(window).contains("second.json") and not tabs_of(window).contains("first")
    expect read_file("second.json") == read_file("first.json")

    press(window, value_series_a_at("32m"))
    quit(window)
    expect opens_with("second.json", "1", "Ada", "29.82%")
    expect opens_with("second.json", "3", "Ada", "$17,211,921.70")
    expect opens_with("first.json", "1", "Ada", "27.63%")
    expect opens_with("first.json", "3", "Ada", "$15,927,945.80")
  })
}

// The keys come all at once, so the change is still unsaved when the copy is asked for.
test "a change from before the copy is in the first file, and is undone in the copy"
    with scenarios {
  scenarios.run(main.main, autostart: false, () => {
    window = start_example("first.json")
    press(window, "{value_series_a_at("32m")}csecond.json\ruq")
    expect window.exit_code() == 0
    expect opens_with("first.json", "3", "Ada", "$17,211,921.70")
    expect opens_with("second.json", "3", "Ada", "$15,927,945.80")
  })
}

test "a copy can be copied" with scenarios {
  scenarios.run(main.main, autostart: false, () => {
    window = start_example("first.json")
    press(window, "csecond.json\r{sell_for("15m")}cthird.json\r")
    press(window, "{select(4)}\r{down.repeat(5)}{clear}0.30\r")
    quit(window)
    expect opens_with("first.json", "3", "Dana", "$149,324.49")
    expect opens_with("second.json", "3", "Dana", "$27,027.03")
    expect opens_with("third.json", "3", "Dana", "$15,837.84")
  })
}

test "copies of a private table are private, and those of a public one aren't" with scenarios {
  scenarios.run(main.main, autostart: false, () => {
    (mode, mode_of_copies) = each((0o600, 0o600), (0o640, 0o600), (0o644, 0o644))
    window = start_example("first.json")
    file_details.chmod("first.json", mode)
    press(window, "csecond.json\r")
    press(window, sell_for("15m"))
    press(window, "cthird.json\r")
    quit(window)
    expect mode_of("second.json") == mode_of_copies and mode_of("third.json") == mode_of_copies
    expect mode_of("first.json") == mode
  })
}

test "a private folder doesn't make the copy of a public file private" with scenarios {
  scenarios.run(main.main, autostart: false, () => {
    io.make_folders("private")
    io.make_folders("public")
    file_details.chmod("private", 0o700)
    window = start_example("private/first.json")
    expect mode_of("private/first.json") == 0o644 and mode_of("public") == 0o755
    press(window, "cpublic/second.json\r")
    expect mode_of("public/second.json") == 0o644
  })
}

test "a copy goes in the folder that's named, and is shown without it" with scenarios {
  scenarios.run(main.main, autostart: false, () => {
    main_host().edit_disk(disk => { disk.folders["offers"] = true })
    window = start_example("first.json")
    press(window, "c offers/birch two \r")
    expect file_names() == ["first.json", "offers/birch two"]
    expect read_file("offers/birch two") == read_file("first.json")
    expect tabs_of(window).contains(" birch two") and not tabs_of(window).contains("offers")
  })
}

test "a copy that's refused keeps what was typed, and the work stays in its file" with scenarios {
  scenarios.run(main.main, autostart: false, () => {
    window = start_example("first.json")
    press(window, "c\r")
    expect screen_of(window).contains("Enter a name for a new file")
    press(window, "missing/second.json\r")
    expect screen_of(window).contains("File                 missing/second.json")
    expect screen_of(window).contains(`Can't save the copy: "missing/second.json": no such file`)
    expect tabs_of(window).contains("first.json")

    press(window, escape)
    press(window, sell_for("15m"))
    quit(window)
    expect file_names() == ["first.json"]
    expect not main_host().edit_disk(disk => disk.is_folder("missing"))
    expect opens_with("first.json", "3", "Dana", "$27,027.03")
  })
}

test "an empty table is copied, and its own file still isn't created" with scenarios {
  scenarios.run(main.main, autostart: false, () => {
    window = open_window("")
    expect tabs_of(window).contains("captable.json")
    press(window, "cblank.json\r")
    expect screen_of(window).contains("Saved a copy") and not screen_of(window).contains("old file")
    quit(window)
    expect file_names() == ["blank.json"] and mode_of("blank.json") == 0o644
    expect screen_of(open_window("blank.json")).contains("press e to explore an example")
  })
}

test "a copy never replaces an offer, and its form takes another name" with scenarios {
  scenarios.run(main.main, autostart: false, () => {
    window = start_example("first.json")
    first = read_file("first.json")
    press(window, "csecond.json\r{sell_for("15m")}cfirst.json\r")
    expect screen_of(window).contains("that name is taken")
    press(window, "{clear}./second.json\r")
    expect screen_of(window).contains("that's the file that you're working in")
    expect tabs_of(window).contains("second.json")

    press(window, "{clear}third.json\r")
    expect tabs_of(window).contains("third.json") and read_file("first.json") == first
  })
}

test "a copy rescues a table whose file can't be saved, and says that it wasn't" with scenarios {
  scenarios.run(main.main, autostart: false, () => {
    window = start_example("first.json")
    write_file("first.json", "someone else's")
    press(window, "{sell_for("15m")}cmissing/second.json\r")
    expect screen_of(window).contains("Not saved")
    press(window, "{clear}second.json\r")
    expect screen_of(window).contains("The old file wasn't saved")
    expect not screen_of(window).contains("Not saved")
    quit(window)
    expect read_file("first.json") == "someone else's"
    expect opens_with("second.json", "3", "Dana", "$27,027.03")
  })
}

test "a copy says so if the old file has gone, and doesn't bring it back" with scenarios {
  scenarios.run(main.main, autostart: false, () => {
    window = start_example("first.json")
    remove_file("first.json")
    press(window, "csecond.json\r")
    expect screen_of(window).contains("Saved a copy. You're now working in second.json.")
    expect screen_of(window).contains("The old file doesn't hold this table: it has gone.")
    quit(window)
    expect file_names() == ["second.json"] and mode_of("second.json") == 0o600
    expect opens_with("second.json", "3", "Ada", "$15,927,945.80")
  })
}

test "a copy that doesn't fit on the disk leaves no file, and can be tried again" with scenarios {
  scenarios.run(main.main, autostart: false, () => {
    window = start_example("first.json")
    free_bytes = main_host().edit_disk(disk => replace(edit disk.free_bytes, 100))
    press(window, "csecond.json\r")
    expect screen_of(window).contains("Can't save the copy") and file_names() == ["first.json"]
    main_host().edit_disk(disk => { disk.free_bytes = free_bytes })
    press(window, "\r")
    expect read_file("second.json") == read_file("first.json")
  })
}

test "of two windows that copy to one name at once, one moves there" with scenarios {
  scenarios.run(main.main, autostart: false, () => {
    names = ["Ada", "Ben"]
    windows = [open_window("Ada"), open_window("Ben")]
    for at, window in windows { window.type_text("s{names[at]}\r100\rcboth.json\r") }
    wait(1s)

    (winner, loser) = if tabs_of(windows[0]).contains("both.json") { (0, 1) } else { (1, 0) }
    expect read_file("both.json") == read_file(names[winner])
    expect tabs_of(windows[loser]).contains(names[loser])
    expect screen_of(windows[loser]).contains("Can't save the copy")
  })
}

// What's under the tabs, after a key that only clears the notice.
fn body_of(window: HostProcess) -> Text {
  press(window, "x")
  screen_of(window).lines()[1..].join("\n")
}

test "a window that has made a copy goes on just like one that hasn't" with scenarios {
  scenarios.run(main.main, autostart: false, () => {
    (copied, plain) = (open_window("first.json"), open_window("plain.json"))
    place = each("1{down}{down}{left}v", select(3), "3{down.repeat(4)}", "3{down.repeat(4)}o")
    for window in [copied, plain] { press(window, "ep50m\r2027-01-31\r{left}{left}{place}") }
    press(copied, "csecond.json\r")
    for keys in ["", down, left, "o", "\r", escape, "u", "uuuuu"] {
      for window in [copied, plain] { press(window, keys) }
      expect body_of(copied) == body_of(plain)
    }
  })
}

fn stat_of_first_file() -> io.Stat? {
  io.stat("first.json") catch _ { none }
}

test "after any mishap, a copy is made, and warns unless the old file holds the table or never was"
    with scenarios {
  scenarios.run(main.main, autostart: false, () => {
    (mishap, was_saved, has_change) = (each(Mishap.all), each(false, true), each(false, true))
    window = if was_saved { start_example("first.json") } else { open_window("first.json") }
    main_host().edit_disk(disk => mishap.befall(edit disk, "first.json"))
    before = stat_of_first_file()
    press(window, "{if has_change { "sZed\r7\r" } else { "" }}csecond.json\r")

    screen = screen_of(window).words().list().join(" ")
    was_never_created = not was_saved and mishap is :nothing | :removed
    is_held = mishap is not :out_of_reach and read_file("first.json") == read_file("second.json")
    expect screen.contains("Saved a copy. You're now working in second.json.")
    expect screen.contains("doesn't hold this table") == not (is_held or was_never_created)
    if not has_change {
      expect stat_of_first_file() == before
      expect was_never_created or screen.contains(mishap.reason)
    }

    quit(window)
  })
}
