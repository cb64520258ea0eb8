// The folders that a run was given, as the rest of the program sees them. Every call here has a
// time limit, and fails with a Problem that says which device was at fault.
//
// A call that only reads is retried here, on the spot. A call that changes something is made once.
import backoff
import system { FsError }
import tasks
import ./budget { Budget, ChunkSize }
import ./room

// Both jobs copy files from sources, which are only read, to targets.
// - Offloading's sources are the cards, and its targets are the two drives.
// - Restoring's sources are the drives, and its one target is the user's folder.
pub type Device = source(Source) | target(Target)

// Sources are numbered from 0. They and the targets are in the order of the command line.
pub type Source = Size
pub type Target = first | second
pub const restore_folder = Target.first

pub type Entry = folder | file(size: Size, times: Times) | special

// A program can put `modified` back after an edit, as `cp -p` does, but not `changed`.
pub data Times { modified: system.FileTime, changed: system.FileTime }

// Why a file is set aside. It's `outdated` if it differs from the report that's to have its path.
pub type Damage = mismatch | outdated | unreadable

// Paths are relative to the device, and "" is its top. No file stays open between calls, so a call
// that has stalled can be abandoned.
//
// Each operation's answer is a type of its own, and so needs a `match` of its own below. Only what
// takes other arguments, or what a `never uses` claim has to tell apart, is a separate operation.
pub port Storage {
  name(device: Device) readonly -> Text

  list(device: Device, folder: Str) readonly within forever -> ok(List<Text>) | failed(FsError)
  look_up(device: Device, path: Str) readonly within forever -> ok(Entry?) | failed(FsError)

  // Makes the next reads of a file come from the device, and not from the system's memory.
  evict(device: Device, path: Str) within forever -> done | failed(FsError)

  // Returns up to `size` bytes, and none at all only at the end of the file. It isn't `readonly`
  // only because one that times out is counted (see room.stet).
  read(device: Device, path: Str, at: Size, size: Size) within forever
    -> ok(List<u8>) | failed(FsError)

  // The operations that change something take a Target, so they can't be pointed at a source.

  change(target: Target, path: Str, kind: Change) within forever -> done | failed(FsError)
  write(target: Target, path: Str, at: Size, bytes: [u8]) within forever -> done | failed(FsError)

  // Makes the folders above `to`, and fails if that name is taken.
  rename(target: Target, from: Str, to: Str) within forever -> done | failed(FsError)

  // Moves what's at `path` to the place that was prepared, and tells the user. It fails if the run
  // has done so for that path before. So a call that lands late can't move the copy that came after
  // it.
  set_aside(target: Target, path: Str, damage: Damage) within forever -> done | failed(FsError)
}

// The changes that need only a path.
pub type Change =
  | create  // Makes an empty file, and fails if the name is taken.
  | flush   // Returns once all that was written to the file is on the device.
  | sync    // Makes a file, and every name on the way to it, survive a power cut.
  | remove
  // Durably makes a place for what's at the path, in a folder that's kept for this run. Any task
  // may sync the old folder as soon as the file has left, so this has to be done before it moves.
  | prepare_aside
  | sync_aside  // Makes that move survive a power cut.

// How long one call may take, how many times to try, and when to give a device up.
pub data Patience { timeout: Duration, attempts: Attempts, max_stalls: MaxStalls }
pub type Attempts = Int where it >= 1
pub type MaxStalls = Int where it >= 1

pub type Fault = stalled | error(FsError)

pub type Reason =
  | unreadable(Fault)
  | unwritable(Fault)
  | move_stalled  // A call to set a file aside timed out, and may still land.
  | corrupt_copy  // What was read back isn't what was written.
  | reads_differ  // A source gave different bytes the second time.
  | changed       // A file isn't as it was listed or verified.
  | not_a_file
  | path_too_long
  | no_copy     // A drive has no file under a copy's or a record's name.
  | bad_copy    // It has one that can't be restored from.
  | given_up    // It wasn't asked, after too many stalls.
  | in_the_way  // Something else has the name that a file is to be restored under.
  | interrupted

pub data Problem { device: Device, reason: Reason }

pub fn list(device: Device, folder: Str, patience: Patience) -> List<Text> {
  timed_with_retries(device, patience, () => match Storage.list(device, folder) {
    :ok(names) => names
    :failed(e) => fail fault_of(e)
    :timed_out | :canceled | :malformed => fail Fault.stalled
  })
}

// Returns none if nothing has that name.
pub fn look_up(device: Device, path: Str, patience: Patience) -> Entry? {
  timed_with_retries(device, patience, () => match Storage.look_up(device, path) {
    :ok(entry) => entry
    :failed(e) => fail fault_of(e)
    :timed_out | :canceled | :malformed => fail Fault.stalled
  })
}

pub fn evict(device: Device, path: Str, patience: Patience) {
  claim if succeeds { Storage.evict(device, path) returned :done }

  timed_with_retries(device, patience, () => match Storage.evict(device, path) {
    :done => {}
    :failed(e) => fail fault_of(e)
    :timed_out | :canceled | :malformed => fail Fault.stalled
  })
}

// A proof can't know that a file stays as it is, so this is the condition of claims about one: each
// read of it gave what `contents` has at that place, and gave nothing only at its end.
pub spec fn holds(device: Device, path: Str, contents: [u8]) -> Bool {
  every Storage.read(read_device, read_path, at, _) returned answer {
    if read_device == device and read_path == path and answer is :ok(bytes) {
      appears_at(contents, bytes, at) and (not bytes.is_empty() or at == contents.size)
    }
  }
}

// Returns up to `size` bytes, and none at all only at the end of the file. They come in as many
// pieces as the device's room calls for, and each piece has a time limit of its own.
pub fn read(device: Device, path: Str, at: Size, size: ChunkSize, budget: Budget) -> List<u8> {
  claim every contents: List<u8> {
    if succeeds and holds(device, path, contents) {
      appears_at(contents, result, at) and (not result.is_empty() or at == contents.size)
    }
  }

  // Each piece fits the room that it was given.
  claim before Storage.read(_, _, _, count) {
    any room.wait_for_piece returned some(most) { count <= most }
  }

  var Piece { bytes, is_full } = read_piece(device, path, at, size, budget)
  while is_full and bytes.size < size {
    bytes.reserve(size - bytes.size)
    next = read_piece(device, path, at + bytes.size, size - bytes.size, budget)
    bytes.extend(next.bytes)
    is_full = next.is_full
  }

  bytes
}

// It's full if it has all the bytes that were asked for, which it doesn't where the file ends.
data Piece { bytes: List<u8>, is_full: Bool }

fn read_piece(device: Device, path: Str, at: Size, most: ChunkSize, budget: Budget) -> Piece {
  with_retries(device, budget.patience, () => {
    size = min(most, wait_for_room(device, budget))
    tasks.limit_waits(
      budget.patience.timeout,
      () => match take Storage.read(device, path, at, size) {
        :ok(bytes) => Piece { is_full: bytes.size == size, bytes }
        :failed(e) => fail fault_of(e)
        :timed_out | :canceled | :malformed => fail Fault.stalled
      },
    )
  })
}

// The wait is for earlier calls to end, so it takes none of the next one's time.
fn wait_for_room(device: Device, budget: Budget) -> ChunkSize {
  tasks.limit_waits(budget.patience.timeout, () => room.wait_for_piece(device, budget.chunk_size))
    else fail Fault.stalled
}

// `call` has the time limit anew on each attempt.
fn timed_with_retries<T: Owned>(
  device: Device,
  patience: Patience,
  call: fn() -> T fails Fault,
) -> T {
  with_retries(device, patience, () => tasks.limit_waits(patience.timeout, call))
}

// A read changes nothing, so it's repeated on the spot.
fn with_retries<T: Owned>(device: Device, patience: Patience, attempt: fn() -> T fails Fault) -> T {
  var retries = patience.retries()
  loop {
    return attempt() catch fault {
      if fault.may_pass() and retries.wait() { continue }
      fail problem(device, :unreadable(fault))
    }
  }
}

pub fn create(target: Target, path: Str, timeout: Duration) {
  change(target, path, :create, timeout)
}

pub fn remove(target: Target, path: Str, timeout: Duration) {
  change(target, path, :remove, timeout)
}

pub fn sync(target: Target, path: Str, timeout: Duration) {
  claim if succeeds { Storage.change(target, path, :sync) returned :done }

  change(target, path, :sync, timeout)
}

// Writes in pieces, as `read` reads. It returns once the bytes are on the device, so they don't
// pile up in the system's memory.
pub fn write(target: Target, path: Str, at: Size, bytes: [u8], budget: Budget) {
  // Each byte is written at its place, and then flushed.
  claim if succeeds {
    (every index, byte in bytes {
      any Storage.write(_, _, from, written) returned :done {
        written.get(at + index - from) == byte
      }
    }) and after Storage.write returned _ { Storage.change(target, path, :flush) returned :done }
  }

  // Each piece goes to that file, and fits the room that it was given.
  claim before Storage.write(written_target, written_path, _, written) {
    written_target == target
      and written_path == path
      and any room.wait_for_piece returned some(most) { written.size <= most }
  }

  device = Device.target(target)
  timeout = budget.patience.timeout
  var done = 0
  while done < bytes.size {
    most = wait_for_room(device, budget) catch fault { fail problem(device, :unwritable(fault)) }
    piece = bytes[done..min(done + most, bytes.size)]
    timed_once(target, timeout, () => match Storage.write(target, path, at + done, piece) {
      :done => {}
      :failed(e) => fail fault_of(e)
      :timed_out | :canceled | :malformed => fail Fault.stalled
    })

    done += piece.size
  }

  change(target, path, :flush, timeout)
}

pub fn rename(target: Target, from: Str, to: Str, timeout: Duration) {
  claim if succeeds { Storage.rename(target, from, to) returned :done }

  timed_once(target, timeout, () => match Storage.rename(target, from, to) {
    :done => {}
    :failed(e) => fail fault_of(e)
    :timed_out | :canceled | :malformed => fail Fault.stalled
  })
}

pub fn prepare_aside(target: Target, path: Str, timeout: Duration) {
  change(target, path, :prepare_aside, timeout)
}

pub fn set_aside(target: Target, path: Str, damage: Damage, timeout: Duration) {
  timed_once(target, timeout, () => match Storage.set_aside(target, path, damage) {
    :done => {}
    :failed(e) => fail fault_of(e)
    :timed_out | :canceled | :malformed => fail Fault.stalled
  }) catch failure {
    fail if failure.is_stall() { Problem { ..failure, reason: :move_stalled } } else { failure }
  }

  change(target, path, :sync_aside, timeout)
}

fn change(target: Target, path: Str, kind: Change, timeout: Duration) {
  timed_once(target, timeout, () => match Storage.change(target, path, kind) {
    :done => {}
    :failed(e) => fail fault_of(e)
    :timed_out | :canceled | :malformed => fail Fault.stalled
  })
}

// A change that has timed out may still land later, so it isn't repeated here. Its caller starts
// again with a new file.
fn timed_once(target: Target, timeout: Duration, call: fn() fails Fault) {
  tasks.limit_waits(timeout, call) catch fault { fail problem(:target(target), :unwritable(fault)) }
}

pub fn Patience.retries(self) -> backoff.Backoff {
  backoff.Backoff.new(max_attempts: @attempts, first_delay: 250ms, max_delay: 5s)
}

// A provider that's cut off by the time limit fails with `canceled`.
fn fault_of(e: FsError) -> Fault {
  if e is :canceled { :stalled } else { :error(e) }
}

fn Fault.may_pass(self) -> Bool { self is :stalled | :error(:other | :busy | :too_many) }

pub fn Problem.is_stall(self) -> Bool {
  @reason is :unreadable(:stalled) | :unwritable(:stalled) | :move_stalled
}

// Whether a read ended in an error that tells against the file. One that's missing has been moved,
// and one that's busy is in use or has timed out.
pub fn Problem.is_read_error(self) -> Bool {
  @reason is :unreadable(:error(e)) and e is not :missing | :busy
}

// Whether a file or a folder has gone from its place, or another has taken it.
pub fn Problem.is_missing(self) -> Bool {
  @reason is :unreadable(:error(e)) | :unwritable(:error(e)) and e is :missing | :changed
}

// Whether a link or a file has the name of a folder on the way.
pub fn Problem.is_blocked(self) -> Bool {
  @reason is :unreadable(:error(e)) | :unwritable(:error(e)) and e is :link | :not_folder
}

// Whether copying the file again from its start could help.
pub fn Reason.may_pass(self) -> Bool {
  match self {
    // Another card with the same picture may have moved a file from under this one.
    :unwritable(:error(:exists | :missing)) | :unreadable(:error(:missing)) => true
    :unwritable(fault) => fault.may_pass()
    :move_stalled | :corrupt_copy | :reads_differ | :changed | :bad_copy => true
    :unreadable(_) => false  // The read has had its attempts already.
    :not_a_file | :path_too_long | :no_copy | :given_up | :in_the_way | :interrupted => false
  }
}

// A call that Ctrl-C cut short looks like a stall, but isn't the device's fault.
fn problem(device: Device, reason: Reason) -> Problem {
  Problem { device, reason: if tasks.is_canceled() { :interrupted } else { reason } }
}
