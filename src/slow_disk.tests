// Makes a fake disk take its time over each call, whatever the call's size.
import sim
import system { OpenFile }

// Each read, write and sync takes `lag`, but a read that begins with `bad_byte` is cut off by its
// time limit.
pub data SlowDisk { lag: Duration }

pub const bad_byte: u8 = 0xff

pub SlowDisk is Disk {
  forward open, open_like, open_to_change, open_above, save_target, draft, draft_in_turn, draft_like
  forward create_to_replace, publish, copy_range, read_at_yielding, sync_yielding, resize, reserve
  forward truncate_and_reopen, size, stat_file, lock, is_locked, sync_parent, unlink, keep_open
  forward free_space, close, real_path

  fn read_at(self, f: OpenFile, at: Int, edit into: [u8]) -> Disk.read_at {
    answer = Disk.read_at(f, at, edit into)
    Sim.delay(@lag.ms())
    if into.first() == bad_byte { :failed(:canceled) } else { answer }
  }

  fn write_at(self, f: OpenFile, at: Int, data: [u8]) -> Disk.write_at {
    Sim.delay(@lag.ms())
    Disk.write_at(f, at, data)
  }

  fn sync(self, f: OpenFile, whole: Bool) -> Disk.sync {
    Sim.delay(@lag.ms())
    Disk.sync(f, whole)
  }
}
