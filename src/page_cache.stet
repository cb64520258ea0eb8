// The system keeps in memory what it has just read or written. A read that's answered from there
// says nothing about the device, so a file is dropped from memory before it's checked. Stet has no
// call for that, and GNU dd does. With count=0 it copies nothing.
import exec

// Other options could have this program open any file for dd, as its log or its input.
spec fn has_no_files(options: exec.Start) -> Bool { identical(options, exec.Start {}) }

// Returns whether the system was told to drop the file. It keeps any part that isn't synced yet.
pub fn evict(path: Path) -> Bool {
  claim before exec.start(_, options) { has_no_files(options) }

  :started(child) =
    exec.start("dd iflag=nocache count=0 if={exec.any_argument(path)}") else return false

  // Unlike exec.run, this doesn't wait for a child that's stuck on a hung disk to die.
  exec.wait_for_end(child) is :exited(0)
}

// Whether there's no dd to run, or it refuses the option. A trial that gets no answer shows
// neither.
pub fn is_unsupported() -> Bool {
  claim before exec.start(_, options) { has_no_files(options) }

  match take exec.start("dd iflag=nocache count=0") {
    :started(child) => exec.wait_for_end(child) is :exited(code) and code != 0
    :not_runnable | :failed(:missing | :denied) => true
    :failed(_) => false
  }
}
