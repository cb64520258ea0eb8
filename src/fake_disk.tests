// For tests that use the real Folders on a fake disk, which they can make slow or change as they
// go.
import exec { FakeExec }
import sim
import system { FakeDisk, OpenFile }
import ./budget { Budget }
import ./folders { Folders, Job }
import ./offload
import ./storage { Patience, Storage }

pub const patience = Patience { timeout: 1s, attempts: 1, max_stalls: 3 }

pub const brisk = Budget { patience, chunk_size: 6 }
pub const lagging = Budget { patience: Patience { ..patience, attempts: 3 }, chunk_size: 420 }

pub fn disk() -> FakeDisk {
  var fake = FakeDisk.new()
  for path in ["card/DCIM/A.JPG", "a/.offload-drafts/old.part", "b/mine"] {
    fake.write_file(path, "picture")
  }

  fake
}

pub fn without_programs() -> FakeExec {
  var fake = FakeExec.new()
  fake.only_scripts = true
  fake
}

pub fn open() -> Folders { Folders.open(:offloading, ["card"], ["a", "b"], 1s) }

pub fn open_for(job: Job, sources: [Path], targets: [Path]) -> Folders {
  Folders.open(job, sources, targets, 1m)
}

pub fn offload_one() {
  with Storage = open_for(:offloading, ["one"], ["a", "b"]) {
    _ = offload.offload_card(0, "trip", lagging, _ => {})
  }
}

// Each read, write and sync takes `lag`, whatever its size, but a read that begins with `bad_byte`
// is cut off by its time limit.
pub data SlowDisk { lag: Duration }

pub const bad_byte: u8 = 0xff

pub SlowDisk is Disk {
  forward open, open_like, open_to_change, open_above, save_target, draft, draft_in_turn, draft_like
  forward create_to_replace, publish, copy_range, read_at_yielding, sync_yielding, resize, reserve
  forward truncate_and_reopen, size, stat_file, lock, is_locked, sync_parent, unlink, keep_open
  forward free_space, close, real_path

  fn read_at(self, f: OpenFile, at: Int, edit into: [u8]) -> Disk.read_at {
    answer = Disk.read_at(f, at, edit into)
    Sim.delay(@lag.ms())
    if into.first() == bad_byte { :failed(:canceled) } else { answer }
  }

  fn write_at(self, f: OpenFile, at: Int, data: [u8]) -> Disk.write_at {
    Sim.delay(@lag.ms())
    Disk.write_at(f, at, data)
  }

  fn sync(self, f: OpenFile, whole: Bool) -> Disk.sync {
    Sim.delay(@lag.ms())
    Disk.sync(f, whole)
  }
}
