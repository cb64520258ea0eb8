// Sources and targets in memory, which can be made to lag, fail, fill up or corrupt data.
import sim { FaultKind }
import system { FsError }
import ./budget { Budget }
import ./storage { Change, Damage, Device, Entry, Patience, Source, Storage, Target, Times }

pub const patience = Patience { timeout: 10s, attempts: 3, max_stalls: 3 }

// With chunks this small, a few bytes make a long file. Each is read or written in two pieces.
pub const small_budget = Budget { patience, chunk_size: 4 }

pub fn giving_up_after(max_stalls: storage.MaxStalls) -> Budget {
  Budget { ..small_budget, patience: Patience { ..patience, max_stalls } }
}

// Every file has these.
pub const times = Times {
  modified: system.FileTime.from_seconds(0),
  changed: system.FileTime.from_seconds(0),
}

pub type Operation =
  | list
  | look_up
  | evict
  | read
  | create
  | write
  | flush
  | rename
  | prepare_aside
  | set_aside
  | sync_aside
  | sync
  | remove

pub type Effect = lag(Duration) | error(FsError) | corrupt

// Longer than any test's time limit.
pub const stall = Effect.lag(1h)

// Affects the calls whose path contains `path`. It lets `after` of them pass first, and ends once
// it has hit `times` of them.
pub data Trouble {
  device: Device,
  operation: Operation,
  effect: Effect,
  path: Text = "",
  after: Size = 0,
  times: Size = 1_000_000,
}

pub shared type FakeStorage {
  pub files: Map<(Device, Text), List<u8>> = Map(),
  pub links: Set<Text> = Set(),
  pub troubles: List<Trouble> = [],
  pub capacity: Map<Target, Size> = Map(),  // A target that isn't listed never fills up.
  // What the system remembers of each file that was written, whatever reached the target.
  pub cache: Map<(Device, Text), List<u8>> = Map(),
  pub has_short_reads: Bool = false,  // A file too small to be a record comes 4 bytes at a time.
  pub damage_count: Size = 0,
}

pub fn FakeStorage.put(edit self, source: Source, path: Str, contents: [u8]) {
  @files[(:source(source), path)] = contents
}

pub fn FakeStorage.paths(self, device: Device) -> List<Text> {
  @files.keys().filter(key => key.0 == device).map(key => key.1).sorted()
}

pub fn FakeStorage.contents(self, target: Target, path: Str) -> List<u8>? {
  copy @files.get((:target(target), path))
}

// The target of each draft that has been begun, in order.
pub fn drafts_begun() -> List<Target> {
  Storage.change.calls.filter(call => call.args.kind is :create).map(call => call.args.target)
}

fn FakeStorage.bytes_used(self, target: Target) -> Int {
  @files.filter_map((key, bytes) => if key.0 == :target(target) { bytes.size } else { none }).sum()
}

fn FakeStorage.move(edit self, target: Target, from: Str, to: Str) fails FsError {
  if @files.has((:target(target), to)) { fail FsError.exists }
  contents = @files.swap_remove((:target(target), from)) else fail FsError.missing
  @files[(:target(target), to)] = contents
}

// Applies the troubles that this call meets, and returns whether its data is to be corrupted.
fn FakeStorage.meet(edit self, device: Device, operation: Operation, path: Str) -> Bool
    fails FsError {
  if sim.should_fail("storage") { fail FsError.other }
  var corrupts = false
  for edit trouble in @troubles {
    is_hit = trouble.device == device and trouble.operation == operation
    if not is_hit or not path.contains(trouble.path) or trouble.times == 0 { continue }
    if trouble.after > 0 {
      trouble.after -= 1
      continue
    }

    trouble.times -= 1
    match trouble.effect {
      :lag(time) => Sim.delay(time.ms())
      :error(e) => fail e
      :corrupt => corrupts = true
    }
  }

  corrupts
}

// The damage differs each time, as it does on a failing device.
fn FakeStorage.damage(edit self, edit bytes: List<u8>) {
  @damage_count += 1
  if bytes.size > 0 { bytes[0] ^= u8(@damage_count % 255 + 1) }
}

pub FakeStorage is Storage {
  fn name(self, device: Device) -> Text {
    match device {
      :source(source) => "source{source}"
      :target(target) => target.name
    }
  }

  fn list(edit self, device: Device, folder: Str) -> Storage.list {
    _ = @meet(device, :list, folder) catch e { return :failed(e) }
    prefix = if folder == "" { "" } else { "{folder}/" }
    var names = List<Text>()
    for path in @paths(device) {
      if path.strip_prefix(prefix) is some(rest) { names.push_unique(rest.cut('/').0) }
    }

    :ok(names)
  }

  fn look_up(edit self, device: Device, path: Str) -> Storage.look_up {
    _ = @meet(device, :look_up, path) catch e { return :failed(e) }
    if @links.has(path) { return :ok(Entry.special) }
    if @files.get((device, path)) is some(contents) { return :ok(Entry.file(contents.size, times)) }

    is_folder = path == "" or @paths(device).any(each => each.starts_with("{path}/"))
    :ok(if is_folder { Entry.folder } else { none })
  }

  fn evict(edit self, device: Device, path: Str) -> Storage.evict {
    _ = @meet(device, :evict, path) catch e { return :failed(e) }
    _ = @cache.swap_remove((device, path))
    :done
  }

  fn read(edit self, device: Device, path: Str, at: Size, size: Size) -> Storage.read {
    corrupts = @meet(device, :read, path) catch e { return :failed(e) }
    contents =
      @cache.get((device, path)) else @files.get((device, path)) else return :failed(:missing)
    most = if @has_short_reads and contents.size < 64 { min(size, 4) } else { size }
    var bytes = copy contents[min(at, contents.size)..].first_items(most)
    if corrupts { @damage(edit bytes) }
    :ok(bytes)
  }

  fn change(edit self, target: Target, path: Str, kind: Change) -> Storage.change {
    operation = Operation.from_name(kind.name) else panic("each change is an operation")
    _ = @meet(:target(target), operation, path) catch e { return :failed(e) }
    match kind {
      :create => {
        if @files.has((:target(target), path)) { return :failed(:exists) }
        @files[(:target(target), path)] = []
      }
      :remove => _ = @files.swap_remove((:target(target), path))
      :flush | :sync | :prepare_aside | :sync_aside => {}
    }

    :done
  }

  fn write(edit self, target: Target, path: Str, at: Size, bytes: [u8]) -> Storage.write {
    corrupts = @meet(:target(target), :write, path) catch e { return :failed(e) }
    if @capacity.get(target) is some(limit) and @bytes_used(target) + bytes.size > limit {
      return :failed(:full)
    }

    var written = copy bytes
    if corrupts { @damage(edit written) }
    edit contents = @files.get((:target(target), path)) else return :failed(:missing)
    contents.grow_to(at + written.size, 0)
    for i, byte in written { contents[at + i] = byte }
    @cache.get_or_insert((:target(target), path), []).extend(bytes)
    :done
  }

  fn rename(edit self, target: Target, from: Str, to: Str) -> Storage.rename {
    _ = @meet(:target(target), :rename, to) catch e { return :failed(e) }
    @move(target, from, to) catch e { return :failed(e) }
    :done
  }

  fn set_aside(edit self, target: Target, path: Str, _damage: Damage) -> Storage.set_aside {
    _ = @meet(:target(target), :set_aside, path) catch e { return :failed(e) }
    @move(target, path, "set-aside/{path}") catch e { return :failed(e) }
    :done
  }
}

// A simulation is given only so many runs. Taken a kind at a time, all its single faults fit.
pub const call_faults: List<FaultKind> = [
  :lost_request,
  :lost_reply,
  :late_request,
  :slow,
  :outage,
  :error,
]
