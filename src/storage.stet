// The file that holds the entries and the sale.
import file_details
import io
import json { Json }
import ./app { Version }
import ./entries { Entry }
import ./history { History, Impossible }
import ./sale { Sale }

// The screen is frozen while a save waits for its turn.
const longest_wait = 200ms
const readable_by_all = 0o444

data Saved { entries: List<Entry>, sale: Sale? }
Saved is Json { is_saved = true }

pub data Failure { message: Text }

const changed_by_another = Failure { message: "another program has changed the file" }
const own_path = Failure { message: "that's the file that you're working in" }

pub type TableFile {
  pub readonly path: Path,
  // What this program opened, or last wrote. It's none if the file was never created. A table that
  // it only tried to write doesn't count, since another program may save the very same one.
  own_contents: Frozen<List<u8>>?,
  // Whether a save has found anything else there.
  is_taken_over: Bool = false,
}
  claim every method {
    if old @is_taken_over { @is_taken_over }
  }

// A file that's missing holds an empty table, and isn't created until the first save.
pub fn open(path: Path) -> (TableFile, Version) {
  contents = io.read(path) catch e {
    if e.reason is not :missing { fail Failure { message: "{e}" } }
    return (
      TableFile { path, own_contents: none },
      Version { history: Frozen.of(History.empty()), sale: none },
    )
  }

  version = decode(contents) catch e {
    reason = match e {
      json.Error(problem) => "{problem}"
      Impossible(impossible) => impossible.message()
    }

    fail Failure { message: "that file doesn't hold a valid table: {reason}" }
  }

  (TableFile { path, own_contents: Frozen.of(contents) }, version)
}

// The name to show, without its folders.
pub fn TableFile.name(self) -> Text {
  if @path.name() is some(last) { last.bytes.utf8_lossy() } else { @path.display() }
}

// Refuses to overwrite what someone else has put in the file, and from then on refuses every time.
pub fn TableFile.save(edit self, version: Version) {
  claim if succeeds { io.update returned _ or io.update_private returned _ }
  claim if old @is_taken_over {
    fails and io.update never called and io.update_private never called
  }

  // No other file is written, such as the one that this is a copy of.
  claim never uses files except [files.read, io.update, io.update_private]
  claim before io.update(written) { identical(written, old @path) }
  claim before io.update_private(written) { identical(written, old @path) }
  claim identical(@path, old @path)

  if @is_taken_over { fail changed_by_another }
  contents = contents_for(version)
  var has_begun = false
  @update(contents[..], edit has_begun) catch e {
    io.Error(problem) = e else {
      @is_taken_over = true
      fail changed_by_another
    }

    // A save that reports a failure may still have happened.
    if has_begun and @holds(contents[..]) { @own_contents = contents }
    fail Failure { message: "{problem}" }
  }

  @own_contents = contents
}

// A file keeps its mode. One that has gone may have been private, so it comes back that way.
fn TableFile.update(self, bytes: [u8], edit has_begun: Bool) {
  if @was_created() and io.stat(@path) is none {
    io.update_private(@path, wait: longest_wait, found => @approve(found, bytes, edit has_begun))
  } else {
    io.update(@path, wait: longest_wait, found => @approve(found, bytes, edit has_begun))
  }
}

// Returns the contents if they may replace what was found.
fn TableFile.approve(self, found: [u8]?, contents: [u8], edit has_begun: Bool) -> List<u8> {
  if found is some(bytes) and not @is_own(bytes) { fail changed_by_another }
  has_begun = true
  copy contents
}

// Fails if the file no longer holds what this program opened or last wrote.
pub fn TableFile.check(self) {
  claim never uses files except [files.read]

  // Unlike `io.read`, this doesn't wait if the path leads to a pipe.
  found = file_details.open_regular_file(@path).read_all() catch e {
    if e.reason is not :missing { fail Failure { message: "it can't be read ({e})" } }
    if @was_created() { fail Failure { message: "it has gone" } }
    return
  }

  if not @is_own(found) { fail changed_by_another }
}

fn TableFile.was_created(self) -> Bool { @own_contents is not none or @is_taken_over }

fn TableFile.is_own(self, bytes: [u8]) -> Bool { @own_contents is some(own) and own[..] == bytes }

fn TableFile.holds(self, bytes: [u8]) -> Bool {
  (io.read(@path) == bytes) catch _ { false }
}

// Writes a new file, and returns it. Whatever has that name already may be another offer, so it's
// never replaced.
pub fn TableFile.save_copy(edit self, path: Path, version: Version) -> TableFile {
  claim never uses files except [files.read, io.save_new, io.save_new_private]
  claim before io.save_new(written) { identical(written, path) }
  claim before io.save_new_private(written) { identical(written, path) }
  claim if succeeds { io.save_new returned _ or io.save_new_private returned _ }
  claim if succeeds { identical(result.path, path) }
  claim identical(@path, old @path)

  // A private table is never in a file that others can read, even for a moment.
  claim before io.save_new(_) { last TableFile.is_private returned false }

  if @is_at(path) { fail own_path }
  contents = contents_for(version)
  {
    if @is_private() {
      io.save_new_private(path, contents[..], wait: longest_wait)
    } else {
      io.save_new(path, contents[..], wait: longest_wait)
    }
  } catch e {
    if e.reason is :exists {
      fail Failure { message: "that name is taken, so choose another" }
    }

    fail Failure { message: "{e}" }
  }

  // Some names only turn out to be one once the file exists, as on a disk that ignores case.
  if @is_at(path) {
    @own_contents = contents
    fail own_path
  }

  TableFile { path, own_contents: contents }
}

// A file that has gone, or is out of reach, may have been private, whatever has taken its place.
fn TableFile.is_private(self) -> Bool {
  found = file_details.metadata(@path, follow: true) catch _ { return true }
  details = found else return @was_created()
  details.kind is not :file or (details.mode & readable_by_all) != readable_by_all
}

// This file's name may be free, since it isn't created until the first save.
fn TableFile.is_at(self, path: Path) -> Bool {
  // A file that's out of reach mustn't prevent a copy, which is then the way to keep the work.
  {
    io.is_same_file(@path, path) or (io.is_within(@path, path) and io.is_within(path, @path))
  } catch _ {
    false
  }
}

fn contents_for(version: Version) -> Frozen<List<u8>> {
  Frozen.of("{encode(version)}\n".into_bytes())
}

pub fn encode(version: Version) -> Text {
  json.pretty(json.encode(Saved { entries: version.history.entries, sale: version.sale }))
}

fn decode(contents: [u8]) -> Version {
  saved = json.decode_saved<Saved>(contents)
  Version { history: Frozen.of(History(saved.entries)), sale: saved.sale }
}
