// What the tests do to a file behind the program's back, and how they look at it.
import file_details
import system { FakeDisk }

pub fn mode_of(path: Path) -> Int? { file_details.metadata(path, follow: true)?.mode }

// What can happen to a file, and the reason that a copy should then give for its warning.
pub table Mishap | reason: Str {
  nothing        | ""
  removed        | "it has gone"
  overwritten    | "another program has changed the file"
  emptied        | "another program has changed the file"
  out_of_reach   | "it can't be read"
  made_a_folder  | "it can't be read"
  made_a_pipe    | "it can't be read"
}

pub fn Mishap.removes_file(self) -> Bool { self is :removed | :made_a_folder | :made_a_pipe }

pub fn Mishap.befall(self, edit disk: FakeDisk, file: Str) {
  if @removes_file() { _ = disk.files.swap_remove(file) }
  match self {
    :nothing | :removed => {}
    :overwritten => disk.write_file(file, `{"entries": []}`)
    :emptied => disk.write_file(file, "")
    :out_of_reach => disk.denied.push(file)
    :made_a_folder => disk.folders[file] = true
    :made_a_pipe => with Fs, Disk, FileInfo, FileControl = edit disk {
      file_details.make_pipe("./{file}", 0o644)
    }
  }
}
