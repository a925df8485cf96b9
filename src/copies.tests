// These tests save copies of a table, with the whole program on a simulated machine.
import file_details
import io
import server/scenarios { HostProcess, main_host, read_file, remove_file, wait, write_file }
import ./driver { clear, down, escape, left }
import ./main
import ./sessions { press, screen_of, select, start_on, tabs_of }

const sell_for_15m = "p{clear}15m\r"

pub fn value_series_a_at(valuation: Str) -> Text { "{select(5)}\r{down}{down}{clear}{valuation}\r" }

// The example, sold for $50m.
pub fn start_first() -> HostProcess {
  program = start_on("first.json")
  press(program, "ep50m\r2027-01-08\r")
  program
}

pub fn quit(program: HostProcess) {
  press(program, "q")
  expect program.exit_code() == 0
}

// Whether the file opens with this in the owner's row, on the screen that has that key.
pub fn opens_with(file: Str, key: Str, owner: Str, cell: Str) -> Bool {
  program = start_on(file)
  press(program, key)
  screen = screen_of(program)
  quit(program)
  screen.lines().any(line => line.starts_with(" {owner} ") and line.contains(" {cell}"))
}

fn file_names() -> List<Text> { main_host().edit_disk(disk => disk.files.keys().sorted()) }

test "an offer is changed in a copy, and the first file keeps its own" with scenarios {
  scenarios.run(main.main, autostart: false, () => {
    program = start_first()
    expect tabs_of(program).contains("first.json")
    press(program, "csecond.json\r")
    expect screen_of(program).contains("Saved a copy. You're now working in second.json.")
    expect screen_of(program).contains("$15,927,945.80")
    expect tabs_of(program).contains("second.json") and not tabs_of(program).contains("first")
    expect read_file("second.json") == read_file("first.json")

    press(program, value_series_a_at("32m"))
    quit(program)
    expect opens_with("second.json", "1", "Ada", "29.82%")
    expect opens_with("second.json", "3", "Ada", "$17,211,921.70")
    expect opens_with("first.json", "1", "Ada", "27.63%")
    expect opens_with("first.json", "3", "Ada", "$15,927,945.80")
  })
}

// The keys come all at once, so the change is still unsaved when the copy is asked for.
test "a change from before the copy is in the first file, and is undone in the copy"
    with scenarios {
  scenarios.run(main.main, autostart: false, () => {
    program = start_first()
    press(program, "{value_series_a_at("32m")}csecond.json\ruq")
    expect program.exit_code() == 0
    expect opens_with("first.json", "3", "Ada", "$17,211,921.70")
    expect opens_with("second.json", "3", "Ada", "$15,927,945.80")
  })
}

test "a copy can be copied" with scenarios {
  scenarios.run(main.main, autostart: false, () => {
    program = start_first()
    press(program, "csecond.json\r{sell_for_15m}cthird.json\r")
    press(program, "{select(4)}\r{down.repeat(5)}{clear}0.30\r")
    quit(program)
    expect opens_with("first.json", "3", "Dana", "$149,324.49")
    expect opens_with("second.json", "3", "Dana", "$27,027.03")
    expect opens_with("third.json", "3", "Dana", "$15,837.84")
  })
}

fn set_mode(file: Str, mode: Int) {
  main_host().edit_disk(disk => with Fs, Disk, FileInfo, FileControl = edit disk {
    file_details.chmod("./{file}", mode)
  })
}

fn mode_of(file: Str) -> Int? {
  main_host().edit_disk(disk => with Fs, Disk, FileInfo, FileControl = edit disk {
    file_details.metadata("./{file}", follow: true)?.mode
  })
}

test "copies of a private table are private, and those of a public one aren't" with scenarios {
  scenarios.run(main.main, autostart: false, () => {
    (mode, mode_of_copies) = each((0o600, 0o600), (0o640, 0o600), (0o644, 0o644))
    program = start_first()
    set_mode("first.json", mode)
    press(program, "csecond.json\r")
    press(program, sell_for_15m)
    press(program, "cthird.json\r")
    quit(program)
    expect mode_of("second.json") == mode_of_copies and mode_of("third.json") == mode_of_copies
    expect mode_of("first.json") == mode
  })
}

test "a copy goes in the folder that's named, and is shown without it" with scenarios {
  scenarios.run(main.main, autostart: false, () => {
    main_host().edit_disk(disk => { disk.folders["offers"] = true })
    program = start_first()
    press(program, "c offers/birch two \r")
    expect file_names() == ["first.json", "offers/birch two"]
    expect read_file("offers/birch two") == read_file("first.json")
    expect tabs_of(program).contains(" birch two") and not tabs_of(program).contains("offers")
  })
}

test "a copy that's refused keeps what was typed, and the work stays in its file" with scenarios {
  scenarios.run(main.main, autostart: false, () => {
    program = start_first()
    press(program, "c\r")
    expect screen_of(program).contains("Enter a name for a new file")
    press(program, "missing/second.json\r")
    expect screen_of(program).contains("File                 missing/second.json")
    expect screen_of(program).contains(`Can't save the copy: "missing/second.json": no such file`)
    expect tabs_of(program).contains("first.json")

    press(program, escape)
    press(program, sell_for_15m)
    quit(program)
    expect file_names() == ["first.json"]
    expect not main_host().edit_disk(disk => disk.is_folder("missing"))
    expect opens_with("first.json", "3", "Dana", "$27,027.03")
  })
}

test "an empty table is copied, and its own file still isn't created" with scenarios {
  scenarios.run(main.main, autostart: false, () => {
    program = start_on("")
    expect tabs_of(program).contains("captable.json")
    press(program, "cblank.json\r")
    expect screen_of(program).contains("Saved a copy")
      and not screen_of(program).contains("old file")
    quit(program)
    expect file_names() == ["blank.json"] and mode_of("blank.json") == 0o644
    expect screen_of(start_on("blank.json")).contains("press e to explore an example")
  })
}

test "a copy never replaces an offer, and its form takes another name" with scenarios {
  scenarios.run(main.main, autostart: false, () => {
    program = start_first()
    first = read_file("first.json")
    press(program, "csecond.json\r{sell_for_15m}cfirst.json\r")
    expect screen_of(program).contains("that name is taken")
    press(program, "{clear}./second.json\r")
    expect screen_of(program).contains("that's the file that you're working in")
    expect tabs_of(program).contains("second.json")

    press(program, "{clear}third.json\r")
    expect tabs_of(program).contains("third.json") and read_file("first.json") == first
  })
}

test "a copy rescues a table whose file can't be saved, and says that it wasn't" with scenarios {
  scenarios.run(main.main, autostart: false, () => {
    program = start_first()
    write_file("first.json", "someone else's")
    press(program, "{sell_for_15m}cmissing/second.json\r")
    expect screen_of(program).contains("Not saved")
    press(program, "{clear}second.json\r")
    expect screen_of(program).contains("The old file wasn't saved")
    expect not screen_of(program).contains("Not saved")
    quit(program)
    expect read_file("first.json") == "someone else's"
    expect opens_with("second.json", "3", "Dana", "$27,027.03")
  })
}

test "a copy says so if the old file has gone, and doesn't bring it back" with scenarios {
  scenarios.run(main.main, autostart: false, () => {
    program = start_first()
    remove_file("first.json")
    press(program, "csecond.json\r")
    expect screen_of(program).contains("Saved a copy. You're now working in second.json.")
    expect screen_of(program).contains("The old file doesn't hold this table: it has gone.")
    quit(program)
    expect file_names() == ["second.json"] and mode_of("second.json") == 0o600
    expect opens_with("second.json", "3", "Ada", "$15,927,945.80")
  })
}

test "a copy that doesn't fit on the disk leaves no file, and can be tried again" with scenarios {
  scenarios.run(main.main, autostart: false, () => {
    program = start_first()
    free_bytes = main_host().edit_disk(disk => replace(edit disk.free_bytes, 100))
    press(program, "csecond.json\r")
    expect screen_of(program).contains("Can't save the copy") and file_names() == ["first.json"]
    main_host().edit_disk(disk => { disk.free_bytes = free_bytes })
    press(program, "\r")
    expect read_file("second.json") == read_file("first.json")
  })
}

test "of two programs that copy to one name at once, one moves there" with scenarios {
  scenarios.run(main.main, autostart: false, () => {
    names = ["Ada", "Ben"]
    programs = [start_on("Ada"), start_on("Ben")]
    for at, program in programs { program.type_text("s{names[at]}\r100\rcboth.json\r") }
    wait(1s)

    (winner, loser) = if tabs_of(programs[0]).contains("both.json") { (0, 1) } else { (1, 0) }
    expect read_file("both.json") == read_file(names[winner])
    expect tabs_of(programs[loser]).contains(names[loser])
    expect screen_of(programs[loser]).contains("Can't save the copy")
  })
}

// What's under the tabs, after a key that only clears the notice.
fn body_of(program: HostProcess) -> Text {
  press(program, "x")
  screen_of(program).lines()[1..].join("\n")
}

test "a program that has made a copy goes on just like one that hasn't" with scenarios {
  scenarios.run(main.main, autostart: false, () => {
    (copied, plain) = (start_on("first.json"), start_on("plain.json"))
    place = each("1{down}{down}{left}v", select(3), "3{down.repeat(4)}", "3{down.repeat(4)}o")
    for program in [copied, plain] { press(program, "ep50m\r2027-01-31\r{left}{left}{place}") }
    press(copied, "csecond.json\r")
    for keys in ["", down, left, "o", "\r", escape, "u", "uuuuu"] {
      for program in [copied, plain] { press(program, keys) }
      expect body_of(copied) == body_of(plain)
    }
  })
}

// What can happen to a file behind the program's back, and what a copy should then give as why.
table Mishap    | reason: Str {
  nothing       | ""
  removed       | "it has gone"
  overwritten   | "another program has changed the file"
  emptied       | "another program has changed the file"
  locked        | "it can't be read"
  made_a_folder | "it can't be read"
  made_a_pipe   | "it can't be read"
}

fn Mishap.befall_first_file(self) {
  if self is :removed | :made_a_folder | :made_a_pipe and read_file("first.json") is not none {
    remove_file("first.json")
  }

  match self {
    :nothing | :removed => {}
    :overwritten => write_file("first.json", `{"entries": []}`)
    :emptied => write_file("first.json", "")
    :locked => main_host().edit_disk(disk => { disk.denied = ["first.json"] })
    :made_a_folder => main_host().edit_disk(disk => { disk.folders["first.json"] = true })
    :made_a_pipe => main_host().edit_disk(disk => with Fs, Disk, FileInfo, FileControl = edit disk {
      file_details.make_pipe("first.json", 0o644)
    })
  }
}

fn stat_of_first_file() -> io.Stat? {
  main_host().edit_disk(disk => with Fs, Disk, FileInfo, FileControl = edit disk {
    io.stat("first.json") catch _ { none }
  })
}

test "after any mishap, a copy is made, and warns unless the old file holds the table or never was"
    with scenarios {
  scenarios.run(main.main, autostart: false, () => {
    (mishap, was_saved, has_change) = (each(Mishap.all), each(false, true), each(false, true))
    program = if was_saved { start_first() } else { start_on("first.json") }
    mishap.befall_first_file()
    before = stat_of_first_file()
    press(program, "{if has_change { "sZed\r7\r" } else { "" }}csecond.json\r")

    screen = screen_of(program).words().list().join(" ")
    was_never_created = not was_saved and mishap is :nothing | :removed
    is_held = mishap is not :locked and read_file("first.json") == read_file("second.json")
    expect screen.contains("Saved a copy. You're now working in second.json.")
    expect screen.contains("doesn't hold this table") == not (is_held or was_never_created)
    if not has_change {
      expect stat_of_first_file() == before
      expect was_never_created or screen.contains(mishap.reason)
    }

    quit(program)
  })
}
