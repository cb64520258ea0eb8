import exec { FakeStreams, Scripts }
import io
import ./budget { Budget }
import ./fake_disk {
  SlowDisk, brisk, disk, lagging, offload_one, open, open_for, patience, without_programs,
}
import ./archive
import ./restore
import ./storage { Problem, Storage, Target }

with Fs, Disk, FileInfo, FileControl = disk()
with Exec, Scripts = without_programs(), Net = FakeStreams.new()

fn time_out(device: Device, times: Int) {
  for _ in 0..times { Timeouts.add(device) }
}

test "with the least memory, there's still room after 250 calls have hung" {
  var held = 0
  for _ in 0..250 {
    held += wait_for_piece(:source(0), 64 << 10) else panic("no room")
    Timeouts.add(:source(0))
  }

  expect held <= 64 << 10
}

test "a device that has no room left waits out its time limit, and takes none of another's" {
  time_out(:target(:first), 1000)
  start = Clock.monotonic()
  expect tasks.limit_waits(10s, () => wait_for_piece(:target(:first), 64 << 10)) is none
  expect 10s <= Clock.monotonic() - start < 11s
  for other in [Device.target(:second), :source(0)] {
    expect wait_for_piece(other, 64 << 10) == 32 << 10
  }
}

test "after a read or a write times out, the next has smaller pieces on that device alone" {
  io.save("a/draft", "......")
  io.save("b/draft", "......")
  with Storage = open() {
    if each(true, false) {
      Disk.write_at.answer_next(:failed(:canceled))
      expect storage.write(:first, "draft", 0, "abcdef", brisk) fails Problem { .. }
    } else {
      Disk.read_at.answer_next(:failed(:canceled))
      expect storage.read(:target(:first), "draft", 0, 6, brisk) fails Problem { .. }
    }

    for (drive, calls) in [(Target.first, 6), (:second, 2)] {
      earlier = Disk.write_at.calls.size
      storage.write(drive, "draft", 0, "abcdef", brisk)
      expect Disk.write_at.calls.size - earlier == calls
      expect storage.read(:target(drive), "draft", 0, 6, brisk) == "abcdef".bytes
    }
  }
}

// Each fills a chunk, and the first stalls on a slow disk.
fn shoot_ten_pictures() {
  for n in 0..10 {
    Fs.files["one/{n}.JPG"] = List.filled(lagging.chunk_size, fake_disk.bad_byte - u8(n))
  }
}

test "a picture that stalls on a lagging card costs none of those after it" {
  shoot_ten_pictures()
  with Disk = SlowDisk { lag: 100ms } { offload_one() }
  expect io.list_names("a/originals").size == 9 and io.list_names("b/originals").size == 9
}

test "a copy that stalls on a lagging drive costs a restore none of those after it" {
  shoot_ten_pictures()
  offload_one()
  io.make_folders("out")
  with Disk = SlowDisk { lag: 100ms } {
    with Storage = open_for(:restoring, ["a"], ["out"]) {
      tags = archive.list_tags(1, "trip", patience)
      rebuild = restore.restore_cards(1, "trip", tags, lagging, _ => {}, _ => {})[0]
      expect rebuild.files.map(file => file.found is not none) == List.filled_by(10, n => n > 0)
    }
  }
}

type EarlierStalls = Int where 0 <= it <= 18
type LagMs = Int where 0 <= it <= 950
type Chunk = List<u8> where it.size <= 420 and not it.has(fake_disk.bad_byte)

test "whatever stalled before, reads and writes that are each answered in time don't stall" (
  stalls: EarlierStalls,
  lag: LagMs,
  chunk: Chunk,
) {
  drive = each(Target.all)
  once = Budget { ..lagging, patience }
  for _ in 0..stalls { Timeouts.add(:target(drive)) }
  with Disk = SlowDisk { lag: Duration.from_ms(lag) } {
    with Storage = open_for(:offloading, ["card"], ["a", "b"]) {
      storage.create(drive, "draft", patience.timeout)
      storage.write(drive, "draft", 0, chunk, once)
      expect storage.read(:target(drive), "draft", 0, lagging.chunk_size, once) == chunk
    }
  }
}

test "a call waits for room until its own time limit, and then counts as a stall" {
  with Storage = open() {
    storage.create(:first, "draft", 1s)
    for _ in 0..2 { Timeouts.add(:target(:first)) }
    start = Clock.monotonic()
    expect storage.write(:first, "draft", 0, "a", brisk) fails Problem {
      reason: :unwritable(:stalled),
      ..,
    }

    expect storage.read(:target(:first), "draft", 0, 1, brisk) fails Problem {
      reason: :unreadable(:stalled),
      ..,
    }

    expect 2s <= Clock.monotonic() - start < 2.2s and Disk.write_at never called
  }
}
