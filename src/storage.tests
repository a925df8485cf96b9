import sim
import system { FakeDisk, FakeLog }
import tasks
import ./amounts { Usd }
import ./example
import ./fixtures { day }

with Fs, Disk, FileInfo, FileControl = FakeDisk.new(), Log = FakeLog.new()

fn sold_for(price: u8) -> Version {
  Version {
    history: Frozen.of(History(example.all_entries())),
    sale: Sale { price: Usd(price), date: day("2028-01-01") },
  }
}

test "a table is the same after it's saved and opened" {
  var file = open("t.json").0
  expect Fs.files.is_empty()
  file.save(sold_for(1))
  expect open("t.json").1 == sold_for(1)
}

test "so is any table, whatever its names, dates and amounts" (entries: List<Entry>, sale: Sale?) {
  var past = History.empty()
  for entry in entries {
    past = History(past.entries + [entry]) catch Impossible(_) { continue }
  }

  version = Version { history: Frozen.of(past), sale }
  var file = open("t.json").0
  file.save(version)
  expect open("t.json").1 == version
}

test "a file is named without its folders" {
  expect open("t.json").0.name() == "t.json"
  expect open("/offers/2027/birch två").0.name() == "birch två"
}

test "a file that can't be read isn't taken for an empty table" {
  io.make_folders("t.json")
  expect open("t.json") fails Failure { .. }
}

test "another copy's return to an earlier table isn't overwritten" {
  var mine = open("t.json").0
  mine.save(sold_for(1))
  mine.save(sold_for(2))
  var theirs = open("t.json").0
  theirs.save(sold_for(1))
  expect mine.save(sold_for(3)) fails Failure { .. }
  expect open("t.json").1 == sold_for(1)
}

test "an edited file that breaks a rule is refused" {
  (good, bad) = each(
    (`"count": 4000000`, `"count": 0.5`),
    (`"count": 4000000`, `"count": -1`),
    (`"Ada"`, `" "`),
    (`"cliff_months": 12`, `"cliff_months": 49`),
    (`"exercise_price": 0.0000`, `"exercise_price": -1`),
    (`"exercise_price": 0.0000`, `"exercise_price": 0.00001`),
    (`"reserve": 10.00`, `"reserve": 80`),
    (`"sale"`, `"sail"`),
  )
  io.save("t.json", encode(sold_for(1)).replace(good, bad))
  expect open("t.json") fails Failure { .. }
}

// Each file saves a sale whose price is its index. Returns the indexes of those that succeeded.
fn save_at_once(files: [TableFile; 2]) -> List<u8> {
  outcomes = tasks.map([u8(0), 1], index => {
    var file = copy files[index]
    file.save(sold_for(index)) catch Failure(_) { return false }
    true
  })

  [u8(0), 1].filter(index => outcomes[index])
}

test "of two copies that save at once, one is refused and the other's table is kept" {
  saved = save_at_once([open("t.json").0, open("t.json").0])
  expect saved.size == 1 and open("t.json").1 == sold_for(saved[0])
}

test "on a failing disk too, a save that succeeded isn't overwritten by another copy" {
  files = [open("t.json").0, open("t.json").0]
  saved = simulate(() => save_at_once(files))
  for index in saved { expect open("t.json").1 == sold_for(index) }
}

test "a failed save leaves the old table or the new one, and doesn't block the next" {
  var file = open("t.json").0
  file.save(sold_for(1))
  simulate(() => file.save(sold_for(2)) catch Failure(_) {})
  if each(false, true) { Disk.restart(Sim.below(9)) }
  expect [sold_for(1), sold_for(2)].has(open("t.json").1)

  file.save(sold_for(3))
  Disk.restart(Sim.below(9))
  expect open("t.json").1 == sold_for(3)
}
