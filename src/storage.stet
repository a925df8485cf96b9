// The file that holds the entries and the sale.
import io
import json { Json }
import ./app { Version }
import ./entries { Entry }
import ./history { History, Impossible }
import ./sale { Sale }

// The screen is frozen while a save waits for its turn.
const longest_wait = 200ms

data Saved { entries: List<Entry>, sale: Sale? }
Saved is Json { is_saved = true }

pub data Failure { message: Text }

pub type TableFile {
  pub readonly path: Path,
  // What the file may hold if nobody else has changed it. There can be several, since a save that
  // reports a failure may still have happened.
  own_contents: List<Frozen<List<u8>>>,
}

// A file that's missing holds an empty table, and isn't created until the first save.
pub fn open(path: Path) -> (TableFile, Version) {
  contents = io.read(path) catch e {
    if e.reason is not :missing { fail Failure { message: "{e}" } }
    return (
      TableFile { path, own_contents: [] },
      Version { history: Frozen.of(History.empty()), sale: none },
    )
  }

  version = decode(contents) catch e {
    reason = match e {
      json.Error(problem) => "{problem}"
      Impossible(impossible) => impossible.message()
    }

    fail Failure { message: "that file doesn't hold a valid table: {reason}" }
  }

  (TableFile { path, own_contents: [Frozen.of(contents)] }, version)
}

// The name to show, without its folders.
pub fn TableFile.name(self) -> Text {
  if @path.name() is some(last) { last.bytes.utf8_lossy() } else { @path.display() }
}

// Refuses to overwrite what someone else has put in the file.
pub fn TableFile.save(edit self, version: Version) {
  claim if succeeds { io.update returned _ }

  // No other file is written, such as the one that this is a copy of.
  claim never uses files except [io.update]
  claim before io.update(written) { identical(written, old @path) }
  claim identical(@path, old @path)

  contents = contents_for(version)
  @own_contents.push_unique(contents)
  io.update(@path, wait: longest_wait, found => {
    if found is some(bytes) and not @own_contents.any(own => own[..] == bytes) {
      fail Failure { message: "another program has changed the file" }
    }

    copy contents[..]
  }) catch io.Error(e) {
    fail Failure { message: "{e}" }
  }

  @own_contents = [contents]
}

// Writes a new file, and returns it. Whatever has that name already may be another offer, so it's
// never replaced.
pub fn TableFile.save_copy(edit self, path: Path, version: Version) -> TableFile {
  claim never uses files except [files.read, io.save_new]
  claim before io.save_new(written) { identical(written, path) }
  claim if succeeds { io.save_new returned _ and identical(result.path, path) }
  claim identical(@path, old @path)

  @refuse_own_path(path)
  contents = contents_for(version)
  @own_contents.push_unique(contents)  // The path may yet turn out to be this file's.
  io.save_new(path, contents[..], wait: longest_wait) catch e {
    if e.reason is :exists {
      fail Failure { message: "that name is taken, so choose another" }
    }

    fail Failure { message: "{e}" }
  }

  // Some names only turn out to be one once the file exists, as on a disk that ignores case.
  @refuse_own_path(path)
  TableFile { path, own_contents: [contents] }
}

// This file's name may be free, since it isn't created until the first save.
fn TableFile.refuse_own_path(self, path: Path) {
  // A file that's out of reach mustn't prevent a copy, which is then the way to keep the work.
  is_own = {
    io.is_same_file(@path, path) or (io.is_within(@path, path) and io.is_within(path, @path))
  } catch _ {
    false
  }

  if is_own {
    fail Failure { message: "that's the file that you're working in" }
  }
}

fn contents_for(version: Version) -> Frozen<List<u8>> {
  Frozen.of("{encode(version)}\n".into_bytes())
}

pub fn encode(version: Version) -> Text {
  json.pretty(json.encode(Saved { entries: version.history.entries, sale: version.sale }))
}

fn decode(contents: [u8]) -> Version {
  saved = json.decode_saved<Saved>(contents)
  Version { history: Frozen.of(History(saved.entries)), sale: saved.sale }
}
