// These tests work in one window at a time, with the whole program on a simulated machine.
import random
import time
import server/scenarios { main_host, read_file, remove_file, wait, write_file }
import ./amounts { Usd }
import ./app { Version }
import ./cases { random_entry }
import ./disk { mode_of }
import ./driver { clear, down, escape, left, right, select, sell_for }
import ./entries { Entry }
import ./fixtures { day, trimmed }
import ./form { Form }
import ./history { History, Impossible }
import ./machine { open_window, press, quit, screen_of, start_example, tabs_of }
import ./main
import ./sale { Sale }
import ./storage

const saved_example: [u8] = embed "samples/example.json"

test "a save is tried again until it works, and then the warning goes" with scenarios {
  scenarios.run(main.main, autostart: false, () => {
    window = open_window("offer.json")
    press(window, "sAda\r100\r")
    free_bytes = main_host().edit_disk(disk => replace(edit disk.free_bytes, 0))
    press(window, "sBen\r50\r")
    expect screen_of(window).contains("Not saved")

    main_host().edit_disk(disk => { disk.free_bytes = free_bytes })
    wait(1s)
    expect not screen_of(window).contains("Not saved")
    expect read_file("offer.json")?.contains("Ben") == true
  })
}

test "a file that an earlier build saved is shown on every screen, and left as it is"
    with scenarios {
  scenarios.run(main.main, autostart: false, () => {
    write_file("offer.json", saved_example)
    window = open_window("offer.json")
    expect screen_of(window).contains("Ada: 40.00% → 27.63%")
    press(window, "vv2")
    expect screen_of(window).contains("240,000 options over 48 months, 12-month cliff")
    press(window, "3")
    expect screen_of(window).contains("$2,882,882.88")
    press(window, "q")
    expect window.exit_code() == 0 and read_file("offer.json") == saved_example.utf8()
  })
}

// A form would now refuse one of its names, and months typed as "48m" were once read like this.
const saved_with_odd_entries = `
  {"entries": [
    {"shares": {"owner": "Ada", "count": 900000}},
    {"shares": {"owner": "Ada\u200b", "count": 50000}},
    {"shares": {"owner": "\u200b", "count": 50000}},
    {"grant": {"owner": "Dana", "options": 100000,
      "schedule": {"start": "2020-01-01", "months": 48000000, "cliff_months": 12}}}
  ]}
  `

test "an earlier build's file opens with all its shares, however odd its names" with scenarios {
  scenarios.run(main.main, autostart: false, () => {
    write_file("offer.json", saved_with_odd_entries)
    window = open_window("offer.json")
    press(window, "v")
    expect screen_of(window).contains("1,100,000")
    press(window, "p10m\r2027-01-08\r")
    rows = screen_of(window).lines().filter(line => line.contains("  $"))
    expect rows.size == 4
    expect rows[0].starts_with(" Ada ") and rows[0].contains("$9,500,000.00")
    expect rows[1].starts_with("    ") and rows[1].contains("$500,000.00")
    expect rows[2].starts_with(" Dana ") and rows[2].contains("$0.00")
  })
}

const saved_with_blank_name = `
  {"entries": [
    {"shares": {"owner": "Ada", "count": 900000}},
    {"shares": {"owner": "\u200b", "count": 100000}}
  ]}
  `

test "a saved entry with a blank name can only be edited by giving it a name" with scenarios {
  scenarios.run(main.main, autostart: false, () => {
    write_file("offer.json", saved_with_blank_name)
    window = open_window("offer.json")
    press(window, "{select(1)}\r{down}{clear}200,000\r")
    expect screen_of(window).contains("Enter a name.") and screen_of(window).contains("200,000")

    press(window, "{clear}ada\r1v")
    screen = screen_of(window).words().list().join(" ")
    expect screen.contains("Owner Start Ada 1,100,000 Hiring reserve - Total 1,100,000")
  })
}

test "a file whose entries can't take effect is left alone, and the program says why"
    with scenarios {
  scenarios.run(main.main, autostart: false, () => {
    only_a_round = `
      {"entries": [{"round": {"name": "Seed", "investor": "Fund", "date": "2025-01-01",
        "terms": {"valuation": 8000000, "investment": 2000000, "reserve": 10}}}]}
      `
    write_file("offer.json", only_a_round)
    window = open_window("offer.json")
    expect window.exit_code() == 1 and read_file("offer.json") == only_a_round
    expect window.terminal_output().trim()
      == "captable: that file doesn't hold a valid table: "
        + "Seed wouldn't work: there are no shares before it to put a price on."
  })
}

test "started with two files' names, the program exits with 2" with scenarios {
  scenarios.run(main.main, autostart: false, () => {
    expect open_window("a.json b.json").exit_code() == 2
  })
}

test "a file that was removed is saved again, as a private one" with scenarios {
  scenarios.run(main.main, autostart: false, () => {
    quit(start_example("offer.json"))
    window = open_window("offer.json")
    expect mode_of("offer.json") == 0o644
    remove_file("offer.json")
    press(window, sell_for("15m"))
    expect not screen_of(window).contains("Not saved") and mode_of("offer.json") == 0o600
  })
}

test "a sale that was moved to a short month is saved with the date that's shown" with scenarios {
  scenarios.run(main.main, autostart: false, () => {
    window = start_example("offer.json")
    press(window, "p{down}{clear}2027-03-31\r{left}")
    quit(window)

    reopened = open_window("offer.json")
    press(reopened, "3")
    expect screen_of(reopened).contains("on 2027-02-28")
    press(reopened, right)
    expect screen_of(reopened).contains("on 2027-03-28")
  })
}

test "an exercise price can be added to an earlier build's file, undone, and kept" with scenarios {
  scenarios.run(main.main, autostart: false, () => {
    write_file("offer.json", saved_example)
    window = open_window("offer.json")
    charge_dana = "{select(4)}\r{down.repeat(5)}{clear}0.30\r3"
    press(window, charge_dana)
    for amount in [
      "$0.7223", "$2,889,369.37", "$1,993,664.86", "$101,127.93", "$15,837.84", "$10,000,000.00",
    ] {
      expect screen_of(window).contains(amount)
    }

    press(window, "{down.repeat(4)}o")
    expect screen_of(window).contains("above a sale price of $12,070,000.")
    press(window, escape)
    press(window, "u")
    expect screen_of(window).contains("$27,027.03")
    press(window, "{charge_dana}q")
    expect window.exit_code() == 0

    reopened = open_window("offer.json")
    press(reopened, "3")
    expect screen_of(reopened).contains("$15,837.84")
  })
}

test "the line with the tabs names the file on every screen" with scenarios {
  scenarios.run(main.main, autostart: false, () => {
    window = open_window("offer.json")
    for keys in ["", "e", "2", "3", "p", "1m\r\r"] {
      press(window, keys)
      expect tabs_of(window).contains(" offer.json")
    }
  })
}

test "a date that's left blank is today's" with scenarios {
  scenarios.run(main.main, autostart: false, () => {
    window = open_window("offer.json")
    press(window, "ep1m\r\r")
    expect screen_of(window).contains("A sale for $1,000,000 on {time.date(Clock.now())}")
  })
}

type Action =
  | add(seed: u32)
  | rename(row: u8)
  | delete(row: u8)
  | sell(price: u8)
  | undo
  | kill
  | save_copy(file: u8)

type Actions = List<Action> where it.size <= 12

data Versions {
  // The versions since the program started. The last is the current one.
  all: List<Version>,
  file: Text = "offer.json",
  // What each earlier file held when it was copied.
  left_behind: Map<Text, Version> = Map(),
}

fn Versions.current(self) -> Version { @all[@all.size - 1] }

fn Versions.change(edit self, entered: List<Entry>, offer: Sale?) {
  past = History(entered) catch Impossible(_) { return }
  next = Version { history: Frozen.of(past), sale: offer }
  if next != @current() { @all.push(next) }
}

// Takes the action in the model, and returns the keys that take it in the program.
fn Versions.act(edit self, action: Action) -> Text {
  var entered = copy @current().history.entries, offer = @current().sale, keys = ""
  match action {
    :add(seed) => {
      var rng = random.new(seed)
      entry = random_entry(edit rng)
      entered.push(trimmed(entry))
      filled = Form.for_entry(entry, 0, day("2027-01-08"))
      keys = "{filled.kind.name[..1]}{filled.typed.values().join("\r")}\r"
    }
    :rename(row) => if not entered.is_empty() {
      at = row % entered.size
      entered[at] = renamed(entered[at], "N{row}")
      keys = "{select(at)}\r{clear}N{row}\r"
    }
    :delete(row) => if not entered.is_empty() {
      keys = "{select(row % entered.size)}d"
      _ = entered.remove(row % entered.size)
    }
    :sell(price) => {
      offer = Sale { price: Usd(price), date: day("2030-01-01") }
      keys = "p{clear}{price}{down}{clear}2030-01-01\r"
    }
    :undo => {
      if @all.size > 1 { _ = @all.pop() }
      return "u"
    }
    :kill => @all = [@current()]
    :save_copy(number) => {
      // There are few names, so that some are taken.
      name = "copy{number % 4}"
      if name != @file and not @left_behind.has(name) {
        @left_behind[@file] = @current()
        @file = name
      }

      keys = "c{name}\r"
    }
  }

  @change(entered, offer)
  keys
}

fn renamed(take entry: Entry, name: Str) -> Entry {
  match edit entry {
    :shares(shares) => shares.owner = name
    :grant(grant) => grant.owner = name
    :round(round) => round.name = name
  }

  entry
}

fn check_session(actions: [Action]) {
  empty = Version { history: Frozen.of(History.empty()), sale: none }
  var window = open_window("offer.json"), versions = Versions { all: [empty] }
  for action in actions {
    press(window, versions.act(action))
    press(window, escape)  // A refused form stays open.
    if action is :kill {
      window.signal(:kill)
      window = open_window(versions.file)
    }

    var expected = copy versions.left_behind
    expected[versions.file] = versions.current()
    for file, version in expected {
      saved = read_file(file) else storage.encode(empty)
      expect saved.trim() == storage.encode(version)
    }
  }
}

test "the files follow any changes, undos, copies and kills" (actions: Actions) with scenarios {
  scenarios.run(main.main, autostart: false, () => check_session(actions))
}

test "a session can be undone to its start through several copies" with scenarios {
  var actions = List<Action>()
  for step in 0..6 {
    actions += [:add(u32(step)), :sell(u8(step)), :save_copy(u8(step))]
  }

  actions += List.filled(12, Action.undo)
  scenarios.run(main.main, autostart: false, () => check_session(actions))
}

test "a long session can be undone to its start" with scenarios {
  var actions = List.filled_by(12, seed => Action.add(u32(seed)))
  for row in 0..6 {
    actions += [:rename(u8(row * 5)), :sell(u8(row)), :delete(u8(row))]
  }

  actions += List.filled(actions.size, Action.undo)
  scenarios.run(main.main, autostart: false, () => check_session(actions))
}
