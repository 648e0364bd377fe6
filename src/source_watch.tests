import file_details
import system { Disks, FakeDisk }
import unix { FakeWatch }
import ./fixtures { PromptWatch }

with Fs, Disk, Disks, FileInfo, FileControl = FakeDisk.new(), Watch = FakeWatch.new()

fn place(path: Str) -> Path { system.any_path(path) }

fn write(path: Str) {
  if path.has('/') { io.make_folders(place(parent(path))) }
  io.open_to_write(place(path)).add("x")
}

// Each builder's patterns have spaces between them.
fn start(builders: [Str] = ["src/**/*.css !src/vendor"]) -> SourceWatch {
  for path in ["src/a.css", "src/parts/p.css", "src/vendor/v.css", "other/o.css"] { write(path) }
  var listed = Map<BuilderId, Sources>()
  for id, patterns in builders {
    listed[id] = Sources.parse(patterns.words().map(word => "{word}"))
  }

  SourceWatch.start(listed)
}

fn SourceWatch.changes(edit self) -> List<Change> {
  with Watch = PromptWatch {} { @sweep() }
}

fn SourceWatch.expect_change(edit self, path: Text?) {
  expect @changes() == [Change { builder: 0, path }]
  expect @changes() == []
}

test "each builder hears of the latest change to its own sources" {
  var watch = start(["src", "src/parts", "src/*.css", "lib"])
  write("src/parts/p.css")
  write("src/a.css")
  expect watch.changes() == [
    Change { builder: 1, path: "src/parts/p.css" },
    Change { builder: 0, path: "src/a.css" },
    Change { builder: 2, path: "src/a.css" },
  ]
}

test "only the folders that may hold sources are watched" {
  Fs.max_watches = 3
  var watch = start()
  io.rename("src/parts", "other/parts")
  watch.expect_change("src/parts/p.css")
  write("src/x/n.css")
  watch.expect_change("src/x/n.css")
  io.make_folders("src/y")
  expect watch.changes() fails error.Error { .. }
}

test "links aren't followed, even one that has taken a folder's place" {
  var watch = start()
  file_details.make_symlink("../other/o.css", "src/link.css")
  watch.expect_change("src/link.css")
  io.remove_tree("src/parts")
  file_details.make_symlink("../other", "src/parts")
  watch.expect_change("src/parts/p.css")
  write("other/o.css")
  expect watch.changes() == []
}

test "a folder is still watched after it has moved into a new one, or been swapped" {
  var watch = start()
  io.make_folders("src/new")
  io.rename("src/parts", "src/new/parts")
  expect watch.changes().size == 1
  write("src/new/parts/p.css")
  watch.expect_change("src/new/parts/p.css")
  _ = io.swap("other", "src")
  expect watch.changes().size == 1
  write("src/o.css")
  watch.expect_change("src/o.css")
}

test "after changes are lost, the folders that were made meanwhile are watched" {
  var watch = start()
  write("src/x/n.css")
  _ = watch.wait()
  Watch.emit(-1, :events_lost, false, 0, [])
  watch.expect_change(none)
  write("src/x/n.css")
  watch.expect_change("src/x/n.css")
}

const folders: List<Text> = ["src", "src/parts", "src/x", "src/x/parts", "src/vendor", "other"]
const names: List<Text> = ["a.css", "p.css", "a.txt", ".a.css"]

fn folder_path(number: u8) -> Text { folders[Int(number) % folders.size] }

fn file_path(number: u8) -> Text {
  "{folder_path(number)}/{names[Int(number) / folders.size % names.size]}"
}

type Edit = write(u8) | remove(u8) | move(u8, u8) | remove_folder(u8) | move_folder(u8, u8)

fn Edit.apply(self) {
  match self {
    :write(file) => write(file_path(file))
    :remove(file) => io.remove(place(file_path(file)))
    :move(from, to) => io.rename(place(file_path(from)), place(file_path(to)))
    :remove_folder(folder) => io.remove_tree(place(folder_path(folder)))
    :move_folder(from, to) => io.rename(place(folder_path(from)), place(folder_path(to)))
  }
}

// Each source's path, identity and size. Every write makes a file longer.
fn snapshot() -> List<(Text, Int, Int)> {
  var found = List<(Text, Int, Int)>()
  if not io.exists("src") { return found }
  for entry in io.Folder.open_to_read("src").walk("", below => below != "vendor") {
    if entry.name.ends_with(".css") and not entry.name.ends_with(".a.css") {
      found.push(("src/{entry.name}", entry.stat.inode, entry.stat.size))
    }
  }

  found
}

type Edits = List<Edit> where it.size <= 5
type Rounds = List<Edits> where it.size <= 8

test "a sweep finds a change if the sources differ, and none if they never did" (rounds: Rounds) {
  var watch = start()
  for edits in rounds {
    before = snapshot()
    var has_differed = false
    for step in edits {
      step.apply() catch _ {}  // Many moves are impossible.
      if snapshot() != before { has_differed = true }
    }

    changes = watch.changes()
    if snapshot() != before { expect changes.size == 1 }
    if not has_differed { expect changes == [] }
    expect watch.files.keys().sorted() == snapshot().map(file => file.0).sorted()
  }
}
