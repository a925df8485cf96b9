import file_details
import sim
import system { FakeDisk, FakeLog }
import tasks
import ./amounts { Usd }
import ./disk { Mishap, mode_of }
import ./example
import ./fixtures { day }

with Fs, Disk, FileInfo, FileControl = FakeDisk.new(), Log = FakeLog.new()

fn sold_for(price: u8) -> Version {
  Version {
    history: Frozen.of(History(example.all_entries())),
    sale: Sale { price: Usd(price), date: day("2028-01-01") },
  }
}

test "a table is the same after it's saved and opened" {
  var file = open("t.json").0
  expect Fs.files.is_empty()
  file.save(sold_for(1))
  expect open("t.json").1 == sold_for(1)
}

test "any table or its copy opens as it was saved, whatever its names, dates and amounts" (
  entries: List<Entry>,
  sale: Sale?,
) {
  var past = History.empty()
  for entry in entries {
    past = History(past.entries + [entry]) catch Impossible(_) { continue }
  }

  version = Version { history: Frozen.of(past), sale }
  var file = open("t.json").0
  file.save(version)
  expect open("t.json").1 == version

  _ = file.save_copy("u.json", version)
  expect open("u.json").1 == version
}

test "a file is named without its folders" {
  expect open("t.json").0.name() == "t.json"
  expect open("/offers/2027/birch två").0.name() == "birch två"
}

test "a file that can't be read isn't taken for an empty table" {
  io.make_folders("t.json")
  expect open("t.json") fails Failure { .. }
}

test "another window's return to an earlier table isn't overwritten" {
  var mine = open("t.json").0
  mine.save(sold_for(1))
  mine.save(sold_for(2))
  var theirs = open("t.json").0
  theirs.save(sold_for(1))
  expect mine.save(sold_for(3)) fails Failure { .. }
  expect open("t.json").1 == sold_for(1)
}

test "an edited file that breaks a rule is refused" {
  (good, bad) = each(
    (`"count": 4000000`, `"count": 0.5`),
    (`"count": 4000000`, `"count": -1`),
    (`"Ada"`, `" "`),
    (`"cliff_months": 12`, `"cliff_months": 49`),
    (`"exercise_price": 0.0000`, `"exercise_price": -1`),
    (`"exercise_price": 0.0000`, `"exercise_price": 0.00001`),
    (`"reserve": 10.00`, `"reserve": 80`),
    (`"sale"`, `"sail"`),
  )
  io.save("t.json", encode(sold_for(1)).replace(good, bad))
  expect open("t.json") fails Failure { .. }
}

type Write = save | save_copy

// Two windows that have both opened t.json write at once, each a sale whose price is its index. A
// copy goes to u.json. Returns the indexes of those that succeeded.
fn write_at_once(opened: TableFile, write: Write) -> List<u8> {
  outcomes = tasks.map([u8(0), 1], index => {
    var file = copy opened
    {
      match write {
        :save => file.save(sold_for(index))
        :save_copy => _ = file.save_copy("u.json", sold_for(index))
      }
    } catch Failure(_) {
      return false
    }

    true
  })

  [u8(0), 1].filter(index => outcomes[index])
}

test "of two windows that save at once, one is refused and the other's table is kept" {
  saved = write_at_once(open("t.json").0, :save)
  expect saved.size == 1 and open("t.json").1 == sold_for(saved[0])
}

test "on a failing disk, a save that succeeded isn't overwritten by another window" {
  file = open("t.json").0
  saved = simulate(() => write_at_once(file, :save))
  for index in saved { expect open("t.json").1 == sold_for(index) }
}

test "a failed save leaves the old table or the new one, and doesn't block the next" {
  var file = open("t.json").0
  file.save(sold_for(1))
  earlier_reads = Fs.read.calls.size
  simulate(() => file.save(sold_for(2)) catch Failure(_) {})

  // A table that the program couldn't read back may as well be another's, so it has to stay.
  has_read_failed = Fs.read.calls[earlier_reads..].any(call => call.result is not some(:ok(_)))
  if has_read_failed and open("t.json").1 == sold_for(2) {
    expect file.save(sold_for(3)) fails changed_by_another
    return
  }

  if each(false, true) {
    Disk.restart(Sim.below(9))
    file = open("t.json").0  // No program outlives a power cut.
  }

  expect [sold_for(1), sold_for(2)].has(open("t.json").1)

  file.save(sold_for(3))
  Disk.restart(Sim.below(9))
  expect open("t.json").1 == sold_for(3)
}

test "saving in a copy leaves the file that it came from" {
  var first = open("t.json").0
  first.save(sold_for(1))
  var second = first.save_copy("u.json", sold_for(1))
  second.save(sold_for(2))
  expect open("t.json").1 == sold_for(1) and open("u.json").1 == sold_for(2)
}

test "a copy replaces nothing, and creates no folder" {
  io.save("offer.json", encode(sold_for(1)))
  io.save("empty", "")
  io.make_folders("offers")
  file_details.make_symlink("nowhere", "link")
  before = copy Fs.files
  path = system.any_path(each("offer.json", "empty", "offers", "link", "missing/u.json", "new/"))
  var file = open("t.json").0
  expect file.save_copy(path, sold_for(2)) fails Failure { .. }
  expect Fs.files == before and not io.exists("missing") and not io.exists("new")
}

const own_file = Failure { message: "that's the file that you're working in" }

test "a file can't be its own copy, however it's spelled and whether or not it exists" {
  io.make_folders("offers")
  file_details.make_symlink("/here", "link")
  var file = open("t.json").0
  if each(false, true) { file.save(sold_for(1)) }
  before = copy Fs.files
  path =
    system.any_path(each("t.json", "./t.json", "/here/t.json", "offers/../t.json", "link/t.json"))
  expect file.save_copy(path, sold_for(2)) fails own_file
  expect Fs.files == before
}

test "a copy that turns out to be the current file is refused, and that file can still be saved" {
  if each(false, true) {
    Fs.ignores_case = true
  } else {
    file_details.make_symlink("T.json", "t.json")
  }

  var file = open("t.json").0
  expect file.save_copy("T.json", sold_for(1)) fails own_file
  file.save(sold_for(2))
  expect open("t.json").1 == sold_for(2)
}

test "a table can be copied when its own file is out of reach" {
  io.make_folders("locked")
  var file = open("locked/t.json").0
  file_details.chmod("locked", 0)
  _ = file.save_copy("u.json", sold_for(1))
  expect open("u.json").1 == sold_for(1)
}

test "of two copies to one name at once, one is refused and the other is kept" {
  saved = write_at_once(open("t.json").0, :save_copy)
  expect saved.size == 1 and open("u.json").1 == sold_for(saved[0])
}

test "on a failing disk, a copy is whole or absent, and one that succeeded lasts" {
  file = open("t.json").0
  saved = simulate(() => write_at_once(file, :save_copy))
  Disk.restart(Sim.below(9))
  for index in saved { expect open("u.json").1 == sold_for(index) }
  if io.exists("u.json") { expect [sold_for(0), sold_for(1)].has(open("u.json").1) }
}

// There are few tables, so that windows often save the same one.
type Price = u8 where it <= 2
type ChangeIndex = Int where 0 <= it <= 9
type WindowIndex = Int where 0 <= it <= 2

type Step =
  | save(Price)
  | save_on_full_disk(Price)
  | save_on_failing_disk(Price, ChangeIndex)
  | save_out_of_reach(Price)
  | copy_to_taken_name(Price)
  | reopen
  | remove

type Steps = List<(WindowIndex, Step)> where it.size <= 24

// `seen` is the table that the window opened, or last saved.
data Window { file: TableFile, seen: Version?, has_found_change: Bool = false }

fn table_in_file() -> Version? {
  if io.exists("t.json") { open("t.json").1 } else { none }
}

fn Window.new() -> Window { Window { file: open("t.json").0, seen: table_in_file() } }

// Returns whether the save succeeded. If the disk is at fault, it may take effect and still fail.
fn Window.check_save(edit self, price: Price) -> Bool {
  before = table_in_file()
  may_write = not @has_found_change and (before is none or before == @seen)
  var problem: Text? = none
  @file.save(sold_for(price)) catch Failure(failure) { problem = failure.message }
  Fs.failing_changes = []

  after = table_in_file()
  is_refused = problem == "another program has changed the file"
  if may_write {
    expect not is_refused
      and (after == sold_for(price) or (after == before and problem is not none))
    if after is not none { @seen = after }
  } else {
    expect problem is not none and after == before
    @has_found_change = @has_found_change or is_refused
  }

  problem is none
}

fn Window.check_step(edit self, step: Step) {
  match step {
    :save(price) => expect @check_save(price) or @has_found_change
    :save_on_full_disk(price) => {
      free_bytes = replace(edit Fs.free_bytes, 0)
      _ = @check_save(price)
      Fs.free_bytes = free_bytes
    }
    :save_on_failing_disk(price, failing) => {
      Fs.failing_changes = [failing]
      _ = @check_save(price)
    }
    :save_out_of_reach(price) => {
      Fs.denied = ["t.json"]
      expect @file.save(sold_for(price)) fails Failure { .. }
      Fs.denied = []
    }
    :copy_to_taken_name(price) => expect @file.save_copy("taken", sold_for(price)) fails Failure {
      ..,
    }
    :reopen => self = Window()
    :remove => io.remove("t.json")
  }
}

test "a window saves until it finds a table that it hasn't seen, and never again" (steps: Steps) {
  run_as_written()
  io.save("taken", "")
  var windows = [Window(), Window(), Window()]
  for (at, step) in steps { windows[at].check_step(step) }
}

test "a table that a window failed to write isn't taken for its own when another saves it" {
  io.save("taken", "")
  var mine = Window()
  mine.check_step(:save(0))
  var theirs = Window()
  mine.check_step(each(Step.save_on_full_disk(1), :save_out_of_reach(1), :copy_to_taken_name(1)))
  theirs.check_step(:save(1))
  mine.check_step(:save(0))
}

test "after a save fails at any point, a window knows its own table from another's" {
  var mine = Window()
  mine.check_step(:save(0))
  mine.check_step(:save_on_failing_disk(1, each(0..=9)))
  if each(false, true) {
    var theirs = Window()
    theirs.check_step(:save(each(0, 1)))
  }

  mine.check_step(:save(2))
}

// The modes that a file's owner can read and write.
type Mode = Int where 0o600 <= it <= 0o777

// This includes the hidden files that a save writes first.
fn files_open_to_others(take disk: FakeDisk) -> List<Text> {
  with Fs, Disk, FileInfo, FileControl = edit disk {
    Fs.denied = []
    Fs.files.keys().filter(name => mode_of(system.any_path(name)) != 0o600)
  }
}

// Opens a table, and then gives its file that mode and that mishap. Returns the disk after those.
fn open_before(mishap: Mishap, mode: Mode, is_linked: Bool) -> (TableFile, FakeDisk) {
  var disk = FakeDisk.new()
  file = with Fs, Disk, FileInfo, FileControl = edit disk {
    io.save("t.json", encode(sold_for(1)))
    file_details.make_symlink("t.json", "link")
    opened = open(if is_linked { "link" } else { "t.json" }).0
    file_details.chmod("t.json", mode)
    opened
  }

  mishap.befall(edit disk, "t.json")
  if mishap is :out_of_reach { mishap.befall(edit disk, "link") }
  (file, disk)
}

// `moment` counts the changes to the disk before it's looked at, partway through the work.
fn check_copies_of(mode: Mode, mishap: Mishap, is_saved_again: Bool, is_linked: Bool, moment: Int) {
  run_as_written()
  var (file, disk) = open_before(mishap, mode, is_linked)
  disk.snapshot_at = moment
  is_public = not mishap.removes_file()
    and mishap is not :out_of_reach
    and [0o400, 0o040, 0o004].all(bit => (mode & bit) != 0)

  with Fs, Disk, FileInfo, FileControl = edit disk {
    if is_saved_again and mishap is :removed { file.save(sold_for(1)) }
    var second = file.save_copy("u.json", sold_for(1))
    second.save(sold_for(2))
    _ = second.save_copy("v.json", sold_for(2))
    expected = if is_public { 0o644 } else { 0o600 }
    expect mode_of("u.json") == expected and mode_of("v.json") == expected
  }

  if not is_public and disk.has_snapshot() {
    is_original = not mishap.removes_file()
    expect files_open_to_others(disk.at_snapshot()).all(name => is_original and name == "t.json")
  }
}

test "unless everyone may read a table's file, nobody else can ever read what's made from it" (
  mode: Mode,
  mishap: Mishap,
  is_saved_again: Bool,
  is_linked: Bool,
  moment: u8,
) {
  check_copies_of(mode, mishap, is_saved_again, is_linked, moment % 32)
}

test "what's made from a private table is private at each moment, whatever happens to its file" {
  mishap = each(Mishap.all)
  check_copies_of(
    each(0o600, 0o604, 0o644),
    mishap,
    is_saved_again: mishap is :removed and each(false, true),
    is_linked: false,
    moment: each(0..32),
  )
}

test "a file that was never created has a public copy, unless another program has made it" {
  var file = open("t.json").0
  is_created = each(false, true)
  if is_created { io.save_private("t.json", encode(sold_for(2))) }
  _ = file.save_copy("u.json", sold_for(1))
  expect mode_of("u.json") == if is_created { 0o600 } else { 0o644 }
}
