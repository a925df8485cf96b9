// The file that holds the entries and the sale.
import io
import json { Json }
import ./app { Version }
import ./entries { Entry }
import ./history { History, Impossible }
import ./sale { Sale }

// The screen is frozen while a save waits for its turn.
const longest_wait = 200ms

data Saved { entries: List<Entry>, sale: Sale? }
Saved is Json { is_saved = true }

pub data Failure { message: Text }

pub type TableFile {
  path: Path,
  // What the file may hold if nobody else has changed it. There can be several, since a save that
  // reports a failure may still have happened.
  own_contents: List<Frozen<List<u8>>>,
}

// A file that's missing holds an empty table, and isn't created until the first save.
pub fn open(path: Path) -> (TableFile, Version) {
  contents = io.read(path) catch e {
    if e.reason is not :missing { fail Failure { message: "{e}" } }
    return (
      TableFile { path, own_contents: [] },
      Version { history: Frozen.of(History.empty()), sale: none },
    )
  }

  version = decode(contents) catch e {
    reason = match e {
      json.Error(problem) => "{problem}"
      Impossible(impossible) => impossible.message()
    }

    fail Failure { message: "that file doesn't hold a valid table: {reason}" }
  }

  (TableFile { path, own_contents: [Frozen.of(contents)] }, version)
}

// The name to show, without its folders.
pub fn TableFile.name(self) -> Text {
  if @path.name() is some(last) { last.bytes.utf8_lossy() } else { @path.display() }
}

// Refuses to overwrite what someone else has put in the file.
pub fn TableFile.save(edit self, version: Version) {
  claim if succeeds { io.update returned _ }

  contents = Frozen.of("{encode(version)}\n".into_bytes())
  @own_contents.push_unique(contents)
  io.update(@path, wait: longest_wait, found => {
    if found is some(bytes) and not @own_contents.any(own => own[..] == bytes) {
      fail Failure { message: "another program has changed the file" }
    }

    copy contents[..]
  }) catch io.Error(e) {
    fail Failure { message: "{e}" }
  }

  @own_contents = [contents]
}

pub fn encode(version: Version) -> Text {
  json.pretty(json.encode(Saved { entries: version.history.entries, sale: version.sale }))
}

fn decode(contents: [u8]) -> Version {
  saved = json.decode_saved<Saved>(contents)
  Version { history: Frozen.of(History(saved.entries)), sale: saved.sale }
}
