// Watches the folders that may hold sources, and collects the changes in sweeps.
//
// This doesn't use std/file_watch, which can't say whether it has reported all that has happened so
// far, or which files a folder took with it when it was moved away.
import error
import io
import system
import tasks
import unix
import ./board { BuilderId }
import ./sources { Pattern, Sources }

// `path` is none if changes may have been missed.
pub data Change { builder: BuilderId, path: Text? }

// `entries` has the paths of its sources and its watched subfolders.
data Folder { watch_id: Int, entries: Set<Text> = Set() }

pub type SourceWatch {
  builders: Map<BuilderId, Sources>,
  top: io.Folder,
  watcher: unix.Watcher,
  max_queued_events: Int,
  files: Map<Text, system.FileKind> = Map(),  // Every builder's sources.
  folders: Map<Text, Folder> = Map(),         // The top's path is "".
  // A folder that has moved may be found at its new path before it's missed at its old one.
  watched_paths: Map<Int, List<Text>> = Map(),
  unhandled: List<unix.Change> = [],
  changed_paths: List<Text?> = [],
}

pub fn SourceWatch.start(take builders: Map<BuilderId, Sources>) -> SourceWatch {
  var watch = SourceWatch {
    builders,
    top: io.Folder.open_to_read("."),
    watcher: open_watcher(),
    max_queued_events: max_queued_events(),
  }

  watch.find("")
  watch.changed_paths.clear()
  watch
}

fn open_watcher() -> unix.Watcher {
  match Watch.open() {
    :ok(watcher) => watcher
    :failed(reason) => fail cannot_watch("", reason)
  }
}

// Without the setting, Linux's default is assumed.
fn max_queued_events() -> Int {
  setting = io.read_text("/proc/sys/fs/inotify/max_queued_events") catch io.Error {
    reason: :missing | :denied,
    ..,
  } {
    return 16384
  }

  setting.trim().to_int() else panic("the kernel writes a number")
}

fn cannot_watch(path: Str, reason: system.FsError) -> error.Error {
  why = if reason == :full { "fs.inotify.max_user_watches is too low" } else { "{reason}" }
  error.other("can't watch the sources in {system.unquoted_line("./{path}: {why}")}")
}

// A link doesn't count, since what it leads to isn't watched.
pub fn SourceWatch.has_file_matching(self, pattern: Pattern) -> Bool {
  @files.any((path, kind) => kind != :link and pattern.matches(path))
}

// Waits until a sweep may find something. That takes a read, so pass the result to `keep`.
pub fn SourceWatch.wait(self) -> Watch.read { Watch.read(@watcher) }

pub fn SourceWatch.keep(edit self, take news: Watch.read) {
  match take news {
    :ok(events) => @unhandled.append(events)
    :canceled | :timed_out => {}
    :failed(reason) => fail cannot_watch("", reason)
    :malformed => fail cannot_watch("", :other)
  }
}

// This doesn't wait. A side of a race always runs until it has to, whereas a short time limit could
// pass before the read was tried.
fn SourceWatch.read_queued(edit self) {
  (_, news) = tasks.race(() => {}, () => @wait())
  @keep(news)
}

// Collects all the changes that were made before this call. Returns each builder's latest, in the
// order in which they were made.
pub fn SourceWatch.sweep(edit self) -> List<Change> {
  // A whole queue, and the event that says it overflowed, is all that can have been there. So this
  // ends even if files never stop changing.
  var allowance = @unhandled.size + @max_queued_events + 1
  while allowance > 0 {
    @read_queued()
    if @unhandled.is_empty() { break }

    events = replace(edit @unhandled, [])
    allowance -= events.size
    if events.any(event => event.kind == :events_lost) {
      @start_over()
    } else {
      for event in events { @handle(event) }
    }
  }

  latest_changes(@builders, replace(edit @changed_paths, []))
}

fn latest_changes(builders: Map<BuilderId, Sources>, paths: [Text?]) -> List<Change> {
  var latest = List<(Size, BuilderId)>()
  for builder, listed in builders {
    if paths.find_last_where(path => may_be_source(listed, path)) is some(at) {
      latest.push((at, builder))
    }
  }

  latest.sorted().map(((at, builder)) => Change { builder, path: paths[at] })
}

fn may_be_source(listed: Sources, path: Text?) -> Bool { listed.has(path else return true) }

// Any folder may have come or gone, so they're all found again.
fn SourceWatch.start_over(edit self) {
  @watcher = open_watcher()
  @files.clear()
  @folders.clear()
  @watched_paths.clear()
  @find("")
  @changed_paths = [none]
}

fn SourceWatch.handle(edit self, event: unix.Change) {
  for folder in copy (@watched_paths.get(event.id) else return) {
    path = join(folder, system.decode_file_name(event.name))
    match event.kind {
      :written => if not event.is_folder and @is_source(path) { @changed_paths.push(path) }
      :created | :removed | :moved_away | :moved_here => if @is_wanted(path, event.is_folder) {
        // The file may have come and gone already.
        if not event.is_folder { @changed_paths.push(path) }
        @look_again(path)
      }
      // A parent doesn't report an unmount. If the top has moved, so have the watcher and its
      // watch.
      :watch_ended => if folder != "" { @look_again(folder) }
      // Touching a file gives these.
      :metadata_changed | :closed_after_write => {}
      :events_lost | :unreadable => panic("these aren't reported for one watch")
    }
  }
}

fn SourceWatch.is_source(self, path: Str) -> Bool { @builders.any((_, listed) => listed.has(path)) }

fn SourceWatch.is_wanted(self, path: Str, is_folder: Bool) -> Bool {
  if is_folder { @builders.any((_, listed) => listed.reaches(path)) } else { @is_source(path) }
}

// Events are read late, so only the disk can say what's there now.
fn SourceWatch.look_again(edit self, path: Str) {
  @forget(path)
  @find(path)
}

// Stops watching what was at or below this path, and counts its sources as changed.
fn SourceWatch.forget(edit self, path: Str) {
  if edit @folders.get(parent(path)) is some(above) { _ = above.entries.swap_remove(path) }
  if @files.swap_remove(path) is not none { @changed_paths.push(path) }
  folder = @folders.swap_remove(path) else return

  // allow(may-not-terminate): each call removes a folder.
  for entry in folder.entries { @forget(entry) }

  @watched_paths[folder.watch_id].retain(each => each != path)
  if @watched_paths[folder.watch_id].is_empty() {
    _ = @watched_paths.swap_remove(folder.watch_id)
    _ = Watch.remove(@watcher, folder.watch_id)  // This fails if the folder took it with it.

    // Each removal queues an event, so those of a large tree would overflow the queue.
    @read_queued()
  }
}

// Starts watching what's at or below this path, and counts its sources as changed.
fn SourceWatch.find(edit self, path: Str) {
  if @kind_of(path) is some(kind) { @add(path, kind) }
}

// Returns none if there's nothing there, or only by way of a link.
fn SourceWatch.kind_of(self, path: Str) -> system.FileKind? {
  @top.stat(path)?.kind catch e {
    if e.reason == :link { none } else { fail cannot_watch(path, e.reason) }
  }
}

fn SourceWatch.add(edit self, path: Str, kind: system.FileKind) {
  if path != "" {
    if not @is_wanted(path, kind == :folder) { return }
    _ = @folders[parent(path)].entries.add(path)
  }

  if kind != :folder {
    @files[path] = kind
    return @changed_paths.push(path)
  }

  entries = @watch_folder(path) catch e {
    // If the folder has just been removed or replaced, its parent's watch will say so.
    if (e.reason is :missing | :not_folder | :link) or @kind_of(path) != :folder { return }
    fail cannot_watch(path, e.reason)
  }

  // allow(may-not-terminate): no link is followed, and a path that's too long can't be watched.
  for entry in entries { @add(join(path, entry.name), entry.stat.kind) }
}

// Returns the folder's entries. The watch comes first, so that nothing can arrive unseen.
fn SourceWatch.watch_folder(edit self, path: Str) -> List<io.Entry> {
  top: Path = "."
  place = if path == "" { top } else { top.inside(path) else panic("its names were listed") }
  watch_id = match Watch.add(@watcher, place) {
    :ok(id) => id
    :failed(reason) => fail @top.error(path, reason)
  }

  @folders[path] = Folder { watch_id }
  @watched_paths.get_or_insert(watch_id, []).push(path)
  @top.list(path)
}

fn join(folder: Str, name: Str) -> Text {
  if folder == "" { name } else { "{folder}/{name}" }
}

fn parent(path: Str) -> Str { path[..path.find_last('/') else 0] }
