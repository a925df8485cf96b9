// The file that holds the entries and the sale.
import file_details
import io
import json { Json }
import ./app { Version }
import ./entries { Entry }
import ./history { History, Impossible }
import ./sale { Sale }

// The screen is frozen while a save waits for its turn.
const longest_wait = 200ms
const readable_by_all = 0o444

data Saved { entries: List<Entry>, sale: Sale? }
Saved is Json { is_saved = true }

pub data Failure { message: Text }

const changed_by_another = Failure { message: "another program has changed the file" }
const own_path = Failure { message: "that's the file that you're working in" }

// What a window knows of its file.
type Knowledge =
  // There was no file to open, and this window hasn't written one.
  | never_created
  // What this window opened, or last wrote. A table that it only tried to write doesn't count,
  // since another program may save the very same one.
  | own(contents: Frozen<List<u8>>)
  // A save has found something that another program put there.
  | taken_over

// The rule for saving: a window only replaces its own contents, or fills a name that's free. Once
// it has found another's work, its table is out of date, whatever the file later holds.
fn Knowledge.may_replace(self, found: [u8]?) -> Bool {
  match self {
    :never_created => found is none
    :own(contents) => found is none or found == contents[..]
    :taken_over => false
  }
}

// Whether the file has ever been seen, whoever wrote it. If so, a free name means that it has gone.
fn Knowledge.has_existed(self) -> Bool { self is not :never_created }

pub type TableFile { pub readonly path: Path, known: Knowledge }
  claim every method {
    if old @known is :taken_over { @known is :taken_over }
  }

// A file that's missing holds an empty table, and isn't created until the first save.
pub fn open(path: Path) -> (TableFile, Version) {
  found = read_file(path) catch e { fail Failure { message: "{e}" } }
  contents = found
    else return (
      TableFile { path, known: :never_created },
      Version { history: Frozen.of(History.empty()), sale: none },
    )

  version = decode(contents) catch e {
    reason = match e {
      json.Error(problem) => "{problem}"
      Impossible(impossible) => impossible.message()
    }

    fail Failure { message: "that file doesn't hold a valid table: {reason}" }
  }

  (TableFile { path, known: :own(Frozen.of(contents)) }, version)
}

// The name to show, without its folders.
pub fn TableFile.name(self) -> Text {
  if @path.name() is some(last) { last.bytes.utf8_lossy() } else { @path.display() }
}

// Refuses to overwrite what someone else has put in the file, and from then on refuses every time.
pub fn TableFile.save(edit self, version: Version) {
  claim if succeeds { io.update returned _ or io.update_private returned _ }
  claim if old @known is :taken_over {
    fails and io.update never called and io.update_private never called
  }

  // No other file is written, such as the one that this is a copy of.
  claim never uses files except [files.read, io.update, io.update_private]
  claim before io.update(written) { identical(written, old @path) }
  claim before io.update_private(written) { identical(written, old @path) }
  claim identical(@path, old @path)

  if @known is :taken_over { fail changed_by_another }
  contents = contents_for(version)
  var may_have_written = false
  @update(found => {
    if not @known.may_replace(found) { fail NotOwn {} }
    may_have_written = true
    copy contents[..]
  }) catch e {
    match e {
      NotOwn(_) => {
        @known = :taken_over
        fail changed_by_another
      }
      io.Error(problem) => {
        // A write that reports a failure may still have happened. But if the save failed before it
        // got that far, the same table in the file is another program's.
        if may_have_written {
          read_back = read_file(@path) catch _ { none }
          if read_back == contents[..] { @known = :own(contents) }
        }

        fail Failure { message: "{problem}" }
      }
    }
  }

  @known = :own(contents)
}

// A save found something that it may not replace.
data NotOwn {}

// A file keeps its mode. One that has gone may have been private, so it comes back that way.
fn TableFile.update(self, replace: fn([u8]?) -> List<u8> fails NotOwn) {
  if @known.has_existed() and io.stat(@path) is none {
    io.update_private(@path, wait: longest_wait, found => replace(found))
  } else {
    io.update(@path, wait: longest_wait, found => replace(found))
  }
}

// Fails if the file no longer holds what this window opened or last wrote.
pub fn TableFile.check(self) {
  claim never uses files except [files.read]

  found = {
    refuse_unless_regular(@path)
    read_file(@path)
  } catch e {
    fail Failure { message: "it can't be read ({e})" }
  }

  if found is none and @known.has_existed() { fail Failure { message: "it has gone" } }
  if not @known.may_replace(found) { fail changed_by_another }
}

// Returns none if the file is missing.
fn read_file(path: Path) -> List<u8>? {
  some(io.read(path)) catch e {
    if e.reason is :missing { none } else { fail e }
  }
}

// Fails if something else has taken the file's place, such as a pipe, which a read would wait for.
fn refuse_unless_regular(path: Path) {
  _ = file_details.open_regular_file(path) catch e {
    if e.reason is not :missing { fail e }
    return
  }
}

// Writes a new file, and returns it. Whatever has that name already may be another offer, so it's
// never replaced.
pub fn TableFile.save_copy(edit self, path: Path, version: Version) -> TableFile {
  claim never uses files except [files.read, io.save_new, io.save_new_private]
  claim before io.save_new(written) { identical(written, path) }
  claim before io.save_new_private(written) { identical(written, path) }
  claim if succeeds { io.save_new returned _ or io.save_new_private returned _ }
  claim if succeeds { identical(result.path, path) }
  claim identical(@path, old @path)

  // A private table is never in a file that others can read, even for a moment.
  claim before io.save_new(_) { last TableFile.is_private returned false }

  if @is_at(path) { fail own_path }
  contents = contents_for(version)
  {
    if @is_private() {
      io.save_new_private(path, contents[..], wait: longest_wait)
    } else {
      io.save_new(path, contents[..], wait: longest_wait)
    }
  } catch e {
    if e.reason is :exists {
      fail Failure { message: "that name is taken, so choose another" }
    }

    fail Failure { message: "{e}" }
  }

  // Some names only turn out to be one once the file exists, as on a disk that ignores case.
  if @is_at(path) {
    if @known is not :taken_over { @known = :own(contents) }
    fail own_path
  }

  TableFile { path, known: :own(contents) }
}

// A file that has gone, or is out of reach, may have been private, whatever has taken its place.
fn TableFile.is_private(self) -> Bool {
  found = file_details.metadata(@path, follow: true) catch _ { return true }
  details = found else return @known.has_existed()
  details.kind is not :file or (details.mode & readable_by_all) != readable_by_all
}

// This file's name may be free, since it isn't created until the first save.
fn TableFile.is_at(self, path: Path) -> Bool {
  // A file that's out of reach mustn't prevent a copy, which is then the way to keep the work.
  {
    io.is_same_file(@path, path) or (io.is_within(@path, path) and io.is_within(path, @path))
  } catch _ {
    false
  }
}

fn contents_for(version: Version) -> Frozen<List<u8>> {
  Frozen.of("{encode(version)}\n".into_bytes())
}

pub fn encode(version: Version) -> Text {
  json.pretty(json.encode(Saved { entries: version.history.entries, sale: version.sale }))
}

fn decode(contents: [u8]) -> Version {
  saved = json.decode_saved<Saved>(contents)
  Version { history: Frozen.of(History(saved.entries)), sale: saved.sale }
}
