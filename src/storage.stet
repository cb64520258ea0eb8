// Cards and drives, as the rest of the program sees them. Every call here has a time limit, and
// fails with a Problem that says which device was at fault.
import backoff
import system { FsError }
import tasks

pub type Drive = first | second

// Cards are numbered from 0, in the order of the command line.
pub type Card = Size
pub type Device = card(Card) | drive(Drive)

pub type Entry = folder | file(size: Size, modified: system.FileTime) | special

// Paths are relative to the device, and "" is its top. No file stays open between calls, so a call
// that has stalled can be abandoned.
pub port Storage {
  name(device: Device) readonly -> Text
  list(device: Device, folder: Str) readonly within forever -> ok(List<Text>) | failed(FsError)
  look_up(device: Device, path: Str) readonly within forever -> ok(Entry?) | failed(FsError)

  // Returns up to `size` bytes, and none at all only at the end of the file.
  read(device: Device, path: Str, at: Size, size: Size) readonly within forever
    -> ok(List<u8>) | failed(FsError)
}

// How long one call may take, and how many times to try.
pub data Patience { timeout: Duration, attempts: Attempts }
pub type Attempts = Int where it >= 1

pub type Fault = stalled | error(FsError)

pub type Reason = unreadable(Fault) | changed | not_a_file | interrupted

pub data Problem { device: Device, reason: Reason }

pub fn list(device: Device, folder: Str, patience: Patience) -> List<Text> {
  reading(device, patience, () => match Storage.list(device, folder) {
    :ok(names) => names
    :failed(e) => fail Fault.error(e)
    :timed_out | :canceled | :malformed => fail Fault.stalled
  })
}

// Returns none if nothing has that name.
pub fn look_up(device: Device, path: Str, patience: Patience) -> Entry? {
  reading(device, patience, () => match Storage.look_up(device, path) {
    :ok(entry) => entry
    :failed(e) => fail Fault.error(e)
    :timed_out | :canceled | :malformed => fail Fault.stalled
  })
}

pub fn read(device: Device, path: Str, at: Size, size: Size, patience: Patience) -> List<u8> {
  reading(device, patience, () => match take Storage.read(device, path, at, size) {
    :ok(bytes) => bytes
    :failed(e) => fail Fault.error(e)
    :timed_out | :canceled | :malformed => fail Fault.stalled
  })
}

// A read changes nothing, so it's repeated on the spot.
fn reading<T: Owned>(device: Device, patience: Patience, call: fn() -> T fails Fault) -> T {
  var retries = patience.retries()
  loop {
    return tasks.limit_waits(patience.timeout, call) catch fault {
      if fault.may_pass() and retries.wait() { continue }
      fail problem(device, :unreadable(fault))
    }
  }
}

pub fn Patience.retries(self) -> backoff.Backoff {
  backoff.Backoff.new(max_attempts: @attempts, first_delay: 250ms, max_delay: 5s)
}

fn Fault.may_pass(self) -> Bool { self is :stalled | :error(:other | :busy | :too_many) }

// A call that Ctrl-C cut short looks like a stall, but isn't the device's fault.
fn problem(device: Device, reason: Reason) -> Problem {
  Problem { device, reason: if tasks.is_canceled() { :interrupted } else { reason } }
}
