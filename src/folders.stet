// The real sources and targets.
//
// Each is opened once, and everything else is reached through that handle and follows no link. So
// if a drive is unplugged, its calls fail, and don't go to the empty folder that it was mounted on.
import codec
import cores
import file_details
import io
import system { FsError }
import tasks
import time
import unix
import ./naming
import ./page_cache
import ./room { Timeouts }
import ./storage { Change, Damage, Device, Entry, Storage, Target, Times }

pub type Folders { sources: List<Top>, targets: List<Top>, run: Text, can_evict: Bool }

type Top { path: Path, folder: io.Folder }

// The run can't begin.
pub data Refusal { message: Text }

pub type Job = offloading | restoring

// The sources are only read, and the targets are written to.
pub fn Folders.open(job: Job, sources: [Path], targets: [Path], timeout: Duration) -> Folders {
  require targets.size == if job is :offloading { Target.all.size } else { 1 }

  // No target is touched until each is known to be apart from every source and the other target.
  claim before io.Folder.open_to_edit(_) {
    (targets.size == 1 or are_apart(targets[1], targets[0])) and every target in targets {
      every source in sources { are_apart(target, source) }
    }
  }

  // Nothing else is opened for editing, and a folder that's opened to read refuses any change.
  claim before io.Folder.open_to_edit(path) { targets.has(path) }

  // Nothing but the given folders is opened or looked at.
  spec given = sources + targets
  claim before io.Folder.open_to_read(path) { sources.has(path) }
  claim before io.stat(path) { given.has(path) }
  claim before io.is_same_file(a, b) { given.has(a) and given.has(b) }
  claim before io.is_within(a, b) { given.has(a) and given.has(b) }

  // Each number stands for the folder that has that place on the command line.
  claim if succeeds {
    result.sources.map(top => top.path) == sources
      and result.targets.map(top => top.path) == targets
  }

  var folders = Folders { sources: [], targets: [], run: name_run(), can_evict: true }
  {
    for source in sources {
      folder = preparing(source, timeout, () => io.Folder.open_to_read(source))
      folders.sources.push(Top { path: source, folder })
    }

    for target in targets {
      for source in sources { keep_apart(target, source, timeout) }
    }

    match job {
      :offloading => keep_apart(targets[1], targets[0], timeout)
      :restoring => if sources is [first, second] { keep_apart(second, first, timeout) }
    }

    for target in targets {
      folder = preparing(target, timeout, () => open_target(target))
      folders.targets.push(Top { path: target, folder })
    }

    if job is :offloading
        and preparing(targets[0], timeout, () => are_on_one_disk(targets[0], targets[1])) {
      Log.line("offload: warning: both drives are on the same disk, so one failure could take both")
    }
  } catch refusal {
    folders.leave_open()
    fail refusal
  }

  // Only a dd that's missing or lacks the option is excused. Any later failure fails its file.
  folders.can_evict = not tasks.limit_waits(timeout, () => page_cache.is_unsupported())
  if not folders.can_evict {
    Log.line(
      "offload: warning: without GNU dd, a copy may be read back from memory and not from its drive"
    )
  }

  folders
}

// Closing a folder can hang like any other call, and a drop has no time limit. So the folders are
// left for the system to close as the program ends, which also releases their locks.
pub fn Folders.leave_open(take self) {
  Folders { sources, targets, .. } = take self
  for top in take sources { top.leave_open() }
  for top in take targets { top.leave_open() }
}

fn Top.leave_open(take self) { _ = (take @folder).into_handle().into_id() }

// The date helps a person, and the rest tells two runs apart.
fn name_run() -> Text { "{time.date(Clock.now())}-{codec.hex(Random.bytes(4))}" }

fn preparing<T: Owned>(
  path: Path,
  timeout: Duration,
  step: concurrent fn() -> T fails io.Error,
) -> T {
  tasks.limit_waits(timeout, () => cores.without_blocking(step)) catch e {
    why = match e {
      cores.Interrupted(_) => if tasks.is_canceled() { "interrupted" } else { "it doesn't answer" }
      io.Error(failure) if failure.reason is :busy => "another run is using it"
      io.Error(failure) => "{failure.reason}"
    }

    fail Refusal { message: "{path.display()}: {why}" }
  }
}

spec fn are_apart(a: Path, b: Path) -> Bool {
  io.is_same_file(a, b) returned false
    and io.is_within(a, b) returned false
    and io.is_within(b, a) returned false
}

fn keep_apart(target: Path, other: Path, timeout: Duration) {
  claim if succeeds { are_apart(target, other) }

  if preparing(target, timeout, () => overlap(target, other)) {
    fail Refusal { message: "{target.display()} and {other.display()} must be separate folders" }
  }
}

fn overlap(a: Path, b: Path) -> Bool {
  io.is_same_file(a, b) or io.is_within(a, b) or io.is_within(b, a)
}

// That's also how it looks when neither drive is mounted.
fn are_on_one_disk(a: Path, b: Path) -> Bool { io.stat(a)?.device == io.stat(b)?.device }

// A missing target isn't created, since it may be a drive that isn't plugged in.
fn open_target(path: Path) -> io.Folder {
  folder = io.Folder.open_to_edit(path)

  // The lock lasts while the folder is open. With it, any draft here is from a run that has ended.
  if FileControl.flock(folder.handle, :exclusive) is :failed(e) { fail folder.error("", e) }
  folder.remove_tree(naming.drafts_folder, durable: false)
  folder.make_folders(naming.drafts_folder)
  folder
}

fn Folders.top(self, device: Device) -> read Top {
  match device {
    :source(source) => @sources[source]
    :target(target) => @targets[Int(target)]
  }
}

fn Folders.folder(self, device: Device) -> read io.Folder { @top(device).folder }

// The user and dd both go by the path, so the handle speaks for them only while that leads to it.
fn Top.check_in_place(self) {
  claim before io.stat(path) { path == @path }

  by_path = io.stat(@path) else fail io.error(@path, :missing)
  by_handle = @folder.stat("") else fail io.error(@path, :missing)
  if not by_path.is_same_file(by_handle) { fail io.error(@path, :changed) }
}

// Makes calls on other threads, so that a device that hangs holds up only this task, and only until
// its time limit. `work` has to open and drop its own files, since closing one can hang too.
fn on_disk<T: Owned>(work: concurrent fn() -> T fails io.Error) -> T fails FsError {
  cores.without_blocking(work) catch e {
    match e {
      io.Error(failure) => fail failure.reason
      cores.Interrupted(_) => fail FsError.canceled
    }
  }
}

// A read or a write that's cut off keeps its buffer, and so takes up room.
fn with_buffer<T: Owned>(device: Device, work: concurrent fn() -> T fails io.Error) -> T
    fails FsError {
  on_disk(work) catch e {
    if e is :canceled { Timeouts.add(device) }
    fail e
  }
}

// The folders that lead to a path, deepest first, ending with the top.
fn folders_above(path: Str) -> List<Str> {
  var folders = List<Str>(), rest = path
  while rest.bytes.find_last('/') is some(slash) {
    rest = rest[..slash]
    folders.push(rest)
  }

  folders.push("")
  folders
}

fn read_part(top: io.Folder, path: Str, at: Size, size: Size) -> List<u8> {
  // It gives what the file has at that place, and less than `size` only where the file ends.
  claim never uses files except [files.read]
  claim every contents: List<u8> {
    if succeeds and io.holds(top.name_of(path), contents) {
      result == contents[min(at, contents.size)..min(at + size, contents.size)]
    }
  }

  claim before io.File.read_exact(_, _, count) { count <= size }

  file = top.open(path)
  wanted = min(size, file.size() - at)
  if wanted <= 0 { return [] }
  file.read_exact(at, wanted) else fail file.error(:changed)
}

fn make_change(top: io.Folder, path: Str, kind: Change, run: Str) {
  match kind {
    :create => top.create_new(path, none).close()
    :flush => top.open_to_write(path, create: false).sync()
    :sync => {
      top.sync(path)
      sync_folders_above(top, path)
    }
    :remove => top.remove(path, durable: false)
    :prepare_aside => {
      aside = naming.set_aside_path(run, path)
      top.make_folders(folders_above(aside)[0], durable: false)
      sync_folders_above(top, aside)
    }
    // The new name is saved first, so that a power cut in between leaves both and not neither.
    :sync_aside => {
      top.sync(folders_above(naming.set_aside_path(run, path))[0])
      top.sync(folders_above(path)[0])
    }
  }
}

fn move(top: io.Folder, from: Str, to: Str) {
  folder = folders_above(to)[0]
  if folder != "" { top.make_folders(folder, durable: false) }
  top.rename_new(from, to, durable: false)
}

// Any of them may be new, even if another task or an earlier run made it.
fn sync_folders_above(top: io.Folder, path: Str) {
  for folder in folders_above(path) { top.sync(folder) }
}

fn tell_of_move(from: Str, damage: Damage, verb: LogLine, to: Str) {
  why: LogLine = match damage {
    :mismatch => "didn't match its original"
    :outdated => "wasn't this run's report"
    :unreadable => "couldn't be read"
  }

  // A path that's put straight into the line would be cut off at 1,000 bytes.
  Log.line("\"{system.unquoted_line(from)}\" {why}, and {verb} in {system.unquoted_line(to)}")
}

fn entry_of(stat: unix.Metadata) -> Entry {
  match stat.kind {
    :file => :file(stat.size, Times { modified: stat.modified, changed: stat.changed })
    :folder => :folder
    :link | :pipe | :socket | :char_device | :block_device | :unknown => :special
  }
}

// The claims tie each good answer to the call on that device that it stands for.
pub Folders is Storage {
  fn name(self, device: Device) -> Text { @folder(device).name }

  fn list(self, device: Device, folder: Str) -> Storage.list {
    claim if result is :ok(names) { io.Folder.list_names(@folder(device), folder) returned names }

    :ok(on_disk(() => @folder(device).list_names(folder)) catch e { return :failed(e) })
  }

  fn look_up(self, device: Device, path: Str) -> Storage.look_up {
    claim if result is :ok(some(entry)) {
      any file_details.metadata_in(top, asked) returned some(stat) {
        identical(top, @folder(device))
          and asked == path
          and (entry is :folder) == (stat.kind is :folder)
          and if entry is :file(size, times) {
            stat.kind is :file
              and size == stat.size
              and times.modified == stat.modified
              and times.changed == stat.changed
          }
      }
    }

    stat = on_disk(() => {
      @top(device).check_in_place()
      file_details.metadata_in(@folder(device), path)
    }) catch e {
      return :failed(e)
    }

    :ok(stat.map(found => entry_of(found)))
  }

  fn evict(self, device: Device, path: Str) -> Storage.evict {
    claim if result is :done and @can_evict { page_cache.evict returned true }

    // It's that very file that is dropped, whether on a source or on a target.
    claim before page_cache.evict(dropped) { @top(device).path.inside(path) == some(dropped) }

    if not @can_evict { return :done }

    on_disk(() => {
      @top(device).check_in_place()
      _ = @folder(device).open(path)  // dd wouldn't say why it can't open the file.
    }) catch e {
      return :failed(e)
    }

    whole_path = @top(device).path.inside(path) else return :failed(:invalid)
    if page_cache.evict(whole_path) { return :done }
    :failed(if tasks.is_canceled() { :canceled } else { :other })
  }

  fn read(self, device: Device, path: Str, at: Size, size: Size) -> Storage.read {
    claim if result is :ok(bytes) { read_part(@folder(device), path, at, size) returned bytes }

    bytes = with_buffer(device, () => read_part(@folder(device), path, at, size)) catch e {
      return :failed(e)
    }

    :ok(bytes)
  }

  fn change(self, target: Target, path: Str, kind: Change) -> Storage.change {
    claim if result is :done and kind is :flush {
      io.Folder.open_to_write(@folder(:target(target)), path) returned _ and io.File.sync returned _
    }

    claim if result is :done and kind is :sync {
      io.Folder.sync(@folder(:target(target)), path) returned _
        and sync_folders_above(@folder(:target(target)), path) returned _
    }

    on_disk(() => make_change(@folder(:target(target)), path, kind, @run)) catch e {
      return :failed(e)
    }

    :done
  }

  fn write(self, target: Target, path: Str, at: Size, bytes: [u8]) -> Storage.write {
    claim if result is :done {
      io.Folder.open_to_write(@folder(:target(target)), path) returned _
        and io.File.write_at(_, at, bytes) returned _
    }

    device = Device.target(target)
    with_buffer(device, () => {
      file = @folder(device).open_to_write(path, create: false)
      file.write_at(at, bytes)
      file.close()  // A network drive may only now say that it's full.
    }) catch e {
      return :failed(e)
    }

    :done
  }

  fn rename(self, target: Target, from: Str, to: Str) -> Storage.rename {
    claim if result is :done {
      io.Folder.rename_new(@folder(:target(target)), from, to) returned _
    }

    on_disk(() => move(@folder(:target(target)), from, to)) catch e { return :failed(e) }
    :done
  }

  fn set_aside(self, target: Target, path: Str, damage: Damage) -> Storage.set_aside {
    // Whatever else happens, the user is told of a move, unless the system refused to make it.
    claim after io.Folder.rename_new returned _ { Log.line called }
    claim after io.Folder.rename_new failed e { e.reason is :missing | :exists or Log.line called }

    top = @folder(:target(target))
    aside = naming.set_aside_path(@run, path)
    on_disk(() => top.rename_new(path, aside, durable: false)) catch e {
      // A move that has timed out may yet land, and one that has failed may have landed.
      if e is not :missing | :exists {
        tell_of_move(top.name_of(path), damage, "may now be", aside)
      }

      return :failed(e)
    }

    tell_of_move(top.name_of(path), damage, "is now", aside)
    :done
  }
}
