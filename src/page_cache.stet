// The system keeps in memory what it has just read or written. A read that's answered from there
// says nothing about the device, so a file is dropped from memory before it's checked. Stet has no
// call for that, and GNU dd does. With count=0 it copies nothing.
import exec

// Returns whether the system was told to drop the file. It keeps any part that isn't synced yet.
pub fn evict(path: Path) -> Bool {
  runs_cleanly("dd iflag=nocache count=0 if={exec.any_argument(path)}")
}

pub fn is_supported() -> Bool { runs_cleanly("dd iflag=nocache count=0") }

fn runs_cleanly(command: Command) -> Bool {
  :started(child) = exec.start(command) else return false

  // Unlike exec.run, this doesn't wait for a child that's stuck on a hung disk to die.
  exec.wait_for_end(child) is :exited(0)
}
