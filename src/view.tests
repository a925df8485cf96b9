import ./driver { Driver, clear, down, escape, left }
import ./example
import ./fixtures { grant_for, round_by, shares_for }

test "a company is entered from nothing" {
  var user = Driver([])
  expect user.press("").contains("Press s to enter each founder's shares")
  expect user.press("sAda\r6m\r").contains("Ada 100.00%")
  expect user.press("gQuinn\r1m\r2026-05-01\r\r\r\r").contains("Ada 85.71% Quinn 14.29%")
  screen = user.press("rSeed\rFund\r8m\r2m\r10\r\r")
  expect screen.contains("Ada 85.71% 60.00% Quinn 14.29% 10.00% Fund - 20.00%")
  expect screen.contains("Seed, 2027-01-08")
}

test "a mistake keeps the form open, at the field to correct" {
  var user = Driver([])
  expect user.press("gCy\r1.5\r\r\r\r\r").contains("Enter a whole number above 0")
  expect not user.press("k").contains("Enter a whole number above 0")
  _ = user.press("\r\r\r\r\r")
  expect user.entries() == [grant_for("Cy", 1500, "2027-01-08")]
}

test "an exercise price that can't be read is refused at its field, and kept there" {
  typed = each("-1", "0.00001", "0,25", "free")
  var user = Driver([])
  screen = user.press("gCy\r100\r\r\r\r{typed}\r")
  expect screen.contains("Exercise price {typed}")
    and screen.contains("Enter dollars for one option")
  expect user.session.focused_name() == "exercise_price" and user.entries().is_empty()
}

test "a number that could be misread is refused at its field, and kept there" {
  (keys, field, shown) = each(
    ("gDana\r100000\r2020-01-01\r48m\r12\r\r", "months", "Months to earn 48m"),
    ("gDana\r100000\r2020-01-01\r48\r0.012k\r\r", "cliff", "Cliff 0.012k"),
    ("gDana\r100.000\r2020-01-01\r48\r12\r\r", "options", "Options 100.000"),
    ("sBen\r900.000\r", "shares", "Shares 900.000"),
    ("rSeed\rFund\r800.000\r500k\r\r\r", "valuation", "Pre-money valuation 800.000"),
    ("rSeed\rFund\r800k\r500.000\r\r\r", "investment", "Investment 500.000"),
    ("p12.500\r\r", "price", "Sale price 12.500"),
  )
  var user = Driver([shares_for("Ada", 900_000)])
  screen = user.press(keys)
  expect user.entries().size == 1 and user.state.version.sale is none
  expect screen.contains(shown) and user.session.focused_name() == field
  expect screen.contains(
    if field is "months" | "cliff" {
      "Leave out k, m and b."
    } else {
      "Write thousands with a comma, not a point."
    }
  )
}

test "three digits after a point are read before a suffix, and in an exercise price" {
  var user = Driver([shares_for("Ada", 900_000)])
  _ = user.press("gDana\r0.100m\r2020-01-01\r48\r12\r1.000\r")
  screen = user.press("p10,000,000.00\r2027-01-08\r")
  expect screen.contains(" $910,000.00 ") and screen.contains(" $9,090,000.00 ")
}

test "names that look alike have one row, with the whole payout" {
  var user = Driver([])
  _ = user.press("sAda Lee\r600,000\r")
  for name in ["Ada  Lee", "ada\u{a0}lee", "Ada Lee\u{200b}", "AdaLee"] {
    _ = user.press("s{name}\r100,000\r")
  }

  rows = user.frame_after("p10m\r\r").text().lines().filter(line => line.starts_with(" Ada"))
  expect rows.size == 2
  expect rows[0].starts_with(" Ada Lee ") and rows[0].contains("$9,000,000.00")
  expect rows[1].starts_with(" AdaLee ") and rows[1].contains("$1,000,000.00")
}

test "a name that shows nothing is refused as blank" {
  (keys, field) = each(
    ("s\u{200b}\r100\r", "owner"),
    ("g\u{200b}\r100\r\r\r\r\r", "owner"),
    ("r\u{200b}\rFund\r8m\r2m\r\r\r", "round_name"),
    ("rSeed\r\u{200b}\r8m\r2m\r\r\r", "investor"),
    ("c\u{200b}\r", "file"),
  )
  var user = Driver([shares_for("Ada", 100)])
  expect user.press(keys).contains("Enter a name") and user.session.focused_name() == field
  expect user.entries().size == 1 and user.state.requested_copy is none
}

test "a grant that would cost too much to count is refused" {
  var user = Driver([])
  expect user.press("gCy\r1b\r\r\r\r1,000,000,000\r").contains("too large")
  expect user.entries().is_empty()
}

test "an exercise price is edited and undone like any other term" {
  free = grant_for("Cy", 100, "2025-01-01")
  var user = Driver([free])
  _ = user.press("2\r{down.repeat(5)}{clear}0.30\r")
  expect user.entries() == [grant_for("Cy", 100, "2025-01-01", exercise_price: 0.30)]
  _ = user.press("u")
  expect user.entries() == [free]
}

test "an offer that can't be met is explained, and Esc drops it" {
  var user = Driver([shares_for("Ada", 100)])
  expect user.press("rSeed\rFund\r1m\r1m\r50\r\r").contains("Seed wouldn't work: the investor and")
  expect not user.press(escape).contains("Seed")
}

test "a round is edited from the grid, and that can be undone" {
  var user = Driver([])
  expect user.press("e{left}\r{down}{down}{clear}18m\r").contains("Acorn Fund - 10.00%")
  expect user.press("u").contains("Acorn Fund - 20.00%")
  expect user.press("uu").contains("There's nothing to undo.") and user.entries().is_empty()
  expect not user.press("2").contains("nothing to undo")
}

test "an entry is edited or deleted in the list, unless a round depends on it" {
  var user =
    Driver([shares_for("Ada", 100), shares_for("Ben", 50), round_by("A", "2025-01-01", 8, 2)])
  expect user.press("2\r{down}0\r").contains("Start Ada 1,000 shares")
  expect user.press("d").contains("Deleted Ada's shares.")
  expect user.press("d").contains("Not deleted. A round wouldn't work") and user.entries().size == 2
}

test "the selection follows an entry that an edit has moved" {
  founder = shares_for("Ada", 100)
  other = grant_for("Di", 7, "2025-01-01")
  var user = Driver([founder, grant_for("Cy", 5, "2024-01-01"), other])
  expect user.press("2{down}\r{down}{down}{clear}2026-01-01\rd").contains("Deleted Cy's grant.")
  expect user.entries() == [founder, other]
}

test "editing a round's date can change its order within a day, and undo restores it" {
  entered = [
    shares_for("Ada", 100),
    round_by("Acorn", "2026-01-01", 4, 1),
    round_by("Birch", "2026-01-01", 4, 1),
  ]
  var user = Driver(entered)
  set_date = "\r{down.repeat(5)}{clear}"
  _ = user.press("2{down}{set_date}2026-02-01\r{set_date}2026-01-01\r")
  expect user.entries() == [entered[0], entered[2], entered[1]]
  _ = user.press("uu")
  expect user.entries() == entered
}

// A form knows its entry by position, so it would overwrite another if the list changed under it.
test "no key or click changes the entries behind an open form" {
  var user = Driver([])
  _ = user.press("e2d\r")
  before = user.entries()
  for event in user.session.active_events() {
    var trial = copy user
    trial.session.send_event(event)
    _ = trial.press("")
    if trial.state.form is not none { _ = trial.press("ddu") }
    expect trial.entries() == before
  }
}

test "the grid's selection survives the loss of its row and its column" {
  var user = Driver(example.all_entries())
  expect user.press("\x1b[F2\x1b[Fdddd1").contains("Total: 100.00%, 7,000,000 shares.")
}

test "c is in the help and opens its form on every screen, and Esc cancels it" {
  var user = Driver([])
  before = user.press(each("", "e1", "e2", "e3", "ep1m\r\r", "ep1m\r\r{down}{down}o"))
  expect user.frame_after("").text().lines()[23].ends_with("c copy  u undo  q quit")
  form = user.press("cu.json")
  expect form.contains("Save a copy") and form.contains("File u.json")
  expect user.press(escape) == before and user.state.requested_copy is none
}

test "a click on a tab opens its screen" {
  var user = Driver(example.all_entries())
  tabs = user.frame_after("p50m\r\r").text().lines()[0]
  column = tabs.find_bytes("2 Entries") else panic("there's no such tab")
  click = "\x1b[<0;{column + 1};1M"  // A terminal counts columns and rows from 1.
  expect user.press(click).contains("Date Name Terms Start Ada 4,000,000 shares")
}

fn tabs_line(file_name: Str, columns: Int) -> Text {
  var user = Driver([], size: (columns, 24))
  user.file_name = file_name
  user.frame_after("").text().lines()[0].trim_end()
}

test "the file's name follows the tabs, and gives way to them" {
  tabs = "  1 Ownership   2 Entries   3 Sale"
  expect tabs_line("offer.json", 50) == "{tabs}     offer.json"
  expect tabs_line("offer.json", 47) == "{tabs}  offer.json"
  expect tabs_line("offer.json", 44) == "{tabs}  offer.…"
  for columns in 36..=80 {
    expect tabs_line("long".repeat(60), columns).starts_with(tabs)
  }

  for columns in 1..=36 {
    expect tabs_line("long".repeat(60), columns) == tabs_line("", columns)
  }
}

// An ellipsis marks whatever a widget has cut off.
test "a screen with rows to spare cuts nothing off, however long an owner's name is" {
  name = "Evergreen ".repeat(each(1, 3, 12))
  var user = Driver(
    [
      shares_for("{name}One", 8_000_000),
      grant_for("{name}One", 240_000, "2024-01-01"),
      round_by("A", "2025-01-01", 120_000_000, 30_000_000, reserve: 15),
    ],
    size: (each(44, 52, 60, 68, 80, 120), 70),
  )
  rename_investor = "\r{down}{clear}{name}Two\r"
  for keys in [rename_investor, "v", "v", "2", "p200m\r\r", "o"] {
    expect not user.press(keys).contains("…")
  }

  refused = user.press("s{name}\r{Int.max_value()}\r")
  expect refused.contains("count.") and refused.contains("cancel")
}

// The dollar amounts in the table, which lies between the screen's first two rules.
fn table_amounts(screen: Str) -> List<Text> {
  table_text = screen.split_text("─").filter(part => not part.is_empty())[1]
  without_scrollbar = table_text.replace("┃", " ")
  without_scrollbar.words().filter(word => word.starts_with("$")).map(word => "{word}")
}

test "on a small screen, every amount of a table can be reached, and is whole" {
  (keys, size) = (
    each("vv", "p150m\r2026-10-01\r"),
    each((30, 16), (34, 24), (40, 14), (60, 12), (80, 10), (80, 12)),
  )

  // With a single round, all of the grid's amounts are on one page.
  entered = example.all_entries().filter(entry => entry is :shares(_) or entry.title() == "Seed")
  var roomy = Driver(entered), small = Driver(entered, size: size)
  expected = Set.of(table_amounts(roomy.press(keys)))
  var seen = Set.of(table_amounts(small.press(keys)))
  for _ in 0..=entered.size { seen.extend(table_amounts(small.press(down))) }
  expect expected.size >= 5 and seen == expected
}

test "no keys or clicks cause a panic, on a screen of any size" (
  choices: List<u8>,
  columns: u8,
  rows: u8,
) {
  var user = Driver(example.all_entries(), size: (columns, rows % 40))
  _ = user.press("")
  for choice in choices {
    events = user.session.active_events()
    user.session.send_event(events[choice % events.size])
    _ = user.press("")
  }
}
