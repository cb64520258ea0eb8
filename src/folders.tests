import exec { FakeExec, FakeStreams, Scripts }
import file_details
import sha256
import sim
import system { FakeDisk }
import ./budget { Budget }
import ./checksums { Checksum }
import ./listing
import ./offload
import ./restore
import ./slow_disk { SlowDisk }
import ./sources
import ./storage { Patience, Problem }

const patience = Patience { timeout: 1s, attempts: 1, max_stalls: 3 }

fn disk() -> FakeDisk {
  var fake = FakeDisk.new()
  for path in ["card/DCIM/A.JPG", "a/.offload-drafts/old.part", "b/mine"] {
    fake.write_file(path, "picture")
  }

  fake
}

fn without_programs() -> FakeExec {
  var fake = FakeExec.new()
  fake.only_scripts = true
  fake
}

with Fs, Disk, FileInfo, FileControl = disk()
with Exec, Scripts = without_programs(), Net = FakeStreams.new()

fn open() -> Folders { Folders.open(:offloading, ["card"], ["a", "b"], 1s, 6) }

test "a card is listed and read, and a link on it isn't followed" {
  file_details.make_symlink("DCIM", "card/link")
  with Storage = open() {
    expect storage.list(:card(0), "", patience) == ["DCIM", "link"]
    expect storage.look_up(:card(0), "", patience) == :folder
    expect storage.look_up(:card(0), "link", patience) == :special
    expect storage.look_up(:card(0), "DCIM/A.JPG", patience) is some(:file(7, _))
    for (at, expected) in [(0, "pict"), (4, "ure"), (7, "")] {
      expect storage.read(:card(0), "DCIM/A.JPG", at, 4, patience) == expected.bytes
    }
  }
}

test "whatever mishap the trial of dd meets, files are still dropped from memory" {
  Exec.register("dd", exec.Script {})
  match each(0..3) {
    0 => Exec.spawn.answer_next(
      each(:timed_out, :malformed, :failed(:busy), :failed(:too_many), :failed(:other))
    )
    1 => Exec.wait.answer_next(:killed(9))
    else => Exec.register_once("dd", exec.Script { steps: [:sleep(1m)] })
  }

  with Storage = open() { storage.evict(:card(0), "DCIM/A.JPG", patience) }
  expect Exec.calls.last()?.last() == "if=./card/DCIM/A.JPG"
}

// Names that a listing might be tempted to pass over, or take for part of another.
const odd_names: List<Text> = [".hidden", "..x", "DCIM 2", "-", "é", ".offload-drafts"]

type OddName = Int where 0 <= it <= 5
type Nesting = List<OddName> where 1 <= it.size <= 5
type Tree = List<Nesting> where it.size <= 8

test "a listing has each file of a real tree, once" (tree: Tree) {
  var paths: List<Text> = ["DCIM/A.JPG"]
  for nesting in tree {
    path = nesting.map(name => odd_names[name]).join("/") + ".JPG"
    Fs.files["card/{path}"] = []
    paths.push_unique(path)
  }

  with Storage = open() {
    found = listing.list_card(0, patience)
    expect found.files.map(file => file.path).sorted() == paths.sorted() and found.gaps == []
  }
}

test "a checksum covers the whole of a real file, on each device" (contents: List<u8>) {
  (device, folder): (Device, Path) =
    each((Device.card(0), "card"), (:drive(:first), "a"), (:drive(:second), "b"))
  io.save("{folder}/B.JPG", contents)
  with Storage = open() {
    expect checksums.read_checksum(device, "B.JPG", Budget { patience, chunk_size: 4 })
      == Checksum { size: contents.size, digest: sha256.sha256(contents) }
  }
}

test "after a read or a write times out, the next has smaller pieces on that device alone" {
  io.save("a/draft", "......")
  io.save("b/draft", "......")
  with Storage = open() {
    if each(true, false) {
      Disk.write_at.answer_next(:failed(:canceled))
      expect storage.write(:first, "draft", 0, "abcdef", 1s) fails Problem { .. }
    } else {
      Disk.read_at.answer_next(:failed(:canceled))
      expect storage.read(:drive(:first), "draft", 0, 6, patience) fails Problem { .. }
    }

    for (drive, calls) in [(Drive.first, 6), (:second, 2)] {
      earlier = Disk.write_at.calls.size
      storage.write(drive, "draft", 0, "abcdef", 1s)
      expect Disk.write_at.calls.size - earlier == calls
      expect storage.read(:drive(drive), "draft", 0, 6, patience) == "abcdef".bytes
    }
  }
}

const lagging = Budget { patience: Patience { ..patience, attempts: 3 }, chunk_size: 420 }

fn open_for(job: Job, cards: [Path], drives: [Path]) -> Folders {
  Folders.open(job, cards, drives, 1m, lagging.chunk_size)
}

// Each fills a chunk, and the first stalls on a slow disk.
fn shoot_ten_pictures() {
  for n in 0..10 {
    Fs.files["one/{n}.JPG"] = List.filled(lagging.chunk_size, slow_disk.bad_byte - u8(n))
  }
}

fn offload_one() {
  with Storage = open_for(:offloading, ["one"], ["a", "b"]) {
    _ = offload.offload_cards(1, "trip", lagging, _ => {}, _ => {})
  }
}

test "a picture that stalls on a lagging card costs none of those after it" {
  shoot_ten_pictures()
  with Disk = SlowDisk { lag: 100ms } { offload_one() }
  expect io.list_names("a/originals").size == 9 and io.list_names("b/originals").size == 9
}

test "a copy that stalls on a lagging drive costs a restore none of those after it" {
  shoot_ten_pictures()
  offload_one()
  io.make_folders("out")
  with Disk = SlowDisk { lag: 100ms } {
    with Storage = open_for(:restoring, ["a"], ["out"]) {
      tags = sources.list_tags(1, "trip", patience)
      rebuild = restore.restore_cards(1, "trip", tags, lagging, _ => {}, _ => {})[0]
      expect rebuild.files.map(file => file.found is not none) == List.filled_by(10, n => n > 0)
    }
  }
}

type EarlierStalls = Int where 0 <= it <= 18
type LagMs = Int where 0 <= it <= 950
type Chunk = List<u8> where it.size <= 420 and not it.has(slow_disk.bad_byte)

test "whatever stalled before, reads and writes that are each answered in time don't stall" (
  stalls: EarlierStalls,
  lag: LagMs,
  chunk: Chunk,
) {
  drive = each(Drive.all)
  for _ in 0..stalls { Timeouts.add(:drive(drive)) }
  with Disk = SlowDisk { lag: Duration.from_ms(lag) } {
    with Storage = open_for(:offloading, ["card"], ["a", "b"]) {
      storage.create(drive, "draft", patience.timeout)
      storage.write(drive, "draft", 0, chunk, patience.timeout)
      expect storage.read(:drive(drive), "draft", 0, lagging.chunk_size, patience) == chunk
    }
  }
}

test "a call waits for room until its own time limit, and then counts as a stall" {
  with Storage = open() {
    storage.create(:first, "draft", 1s)
    for _ in 0..2 { Timeouts.add(:drive(:first)) }
    start = Clock.monotonic()
    expect storage.write(:first, "draft", 0, "a", 1s) fails Problem {
      reason: :unwritable(:stalled),
      ..,
    }

    expect storage.read(:drive(:first), "draft", 0, 1, patience) fails Problem {
      reason: :unreadable(:stalled),
      ..,
    }

    expect 2s <= Clock.monotonic() - start < 2.2s and Disk.write_at never called
  }
}

type FileCount = Int where 2 <= it <= 24
type ManyAttempts = Int where 1 <= it <= 40

// Only the program's own waits take any time.
fn fill_one(files: Size) {
  sim.set_max_delay(0ms)
  Exec.register("dd", exec.Script {})
  for n in 0..files { Fs.files["one/DCIM/{n}.JPG"] = [u8(n)] }
}

fn with_attempts(attempts: storage.Attempts) -> Budget {
  Budget { ..lagging, patience: Patience { ..patience, attempts } }
}

fn pull(folders: [Path]) {
  for folder in folders {
    io.rename(folder, "{folder}.gone") catch e { panic("{e}") }
  }
}

test "whichever folder goes while offloading, it costs a few seconds, and no needless reading" (
  files: FileCount,
  attempts: ManyAttempts,
) {
  set_time_limit(120s)
  fill_one(files)
  (gone, reads_per_file, copies): (List<Path>, Int?, Int) = each(
    (["one"], 0, 1),
    (["one/DCIM"], 0, 1),
    (["a"], 3, files),  // The card is read twice, and the other drive's copy is read back.
    (["a/.offload-drafts"], none, files),
    (["a", "b"], 0, 1),
  )

  start = Clock.monotonic()
  with Storage = open_for(:offloading, ["one"], ["a", "b"]) {
    _ = offload.offload_cards(
      1,
      "trip",
      with_attempts(attempts),
      so_far => if so_far.outcomes.size == 1 { pull(gone) },
      _ => {},
    )
  }

  expect Clock.monotonic() - start < 4s
  expect Fs.files.count((path, _) => path.starts_with("b") and path.contains("originals")) == copies

  // The first file takes four reads, and the one that meets the loss may take one in vain.
  if reads_per_file is some(reads) { expect Disk.read_at.calls.size <= 5 + (files - 1) * reads }
}

test "whichever folder goes while restoring, it costs a few seconds" (
  files: FileCount,
  attempts: ManyAttempts,
) {
  set_time_limit(120s)
  fill_one(files)
  offload_one()
  io.make_folders("out")
  (gone, restored): (List<Path>, Int) =
    each((["a"], files), (["a/originals"], files), (["out"], 1), (["out/.offload-drafts"], 1))

  start = Clock.monotonic()
  with Storage = open_for(:restoring, ["a", "b"], ["out"]) {
    rebuilds = restore.restore_cards(
      2,
      "trip",
      sources.list_tags(2, "trip", patience),
      with_attempts(attempts),
      so_far => if so_far.files.size == 1 { pull(gone) },
      _ => {},
    )

    expect rebuilds[0].files.count(file => file.found is not none) == restored
  }

  expect Clock.monotonic() - start < 4s
}

test "a file that was renamed and synced survives a power cut" {
  with Storage = open() {
    storage.create(:second, "draft", 1s)
    storage.write(:second, "draft", 0, "pict", 1s)
    storage.write(:second, "draft", 4, "ure", 1s)
    storage.rename(:second, "draft", "x/y/A.JPG", 1s)
    storage.sync(:second, "x/y/A.JPG", 1s)
  }

  Disk.restart(each(0..10))
  expect io.read_text("b/x/y/A.JPG") == "picture"
}

fn set_aside(path: Str, damage: Damage) {
  storage.prepare_aside(:second, path, 1s)
  storage.set_aside(:second, path, damage, 1s)
}

test "a file that was set aside doesn't get its name back after a power cut" {
  io.make_folders("b/x")
  io.save("b/x/A.JPG", "damaged")
  with Storage = open() { set_aside("x/A.JPG", :mismatch) }
  Disk.restart(each(0..10))
  expect not io.exists("b/x/A.JPG")
  [run] = io.list_names("b/set-aside") else panic("the run has no folder")
  expect io.read_text("b/set-aside/{run}/x/A.JPG") == "damaged"
}

test "a file outlasts a power cut even if setting it aside failed partway" {
  io.make_folders("b/x")
  io.save("b/x/A.JPG", "edited")
  with Storage = open() {
    Fs.failing_changes = [each(0..12)]
    set_aside("x/A.JPG", :mismatch) catch _ {}
    Fs.failing_changes = []
  }

  io.sync("b/x")  // The next copy that goes into this folder does that.
  Disk.restart(each(0..10))
  expect Fs.files.any((_, contents) => contents == "edited".bytes)
}

test "a move that may have landed says where the file may be, and a refused one says nothing" {
  (e, notices) = each((FsError.canceled, 1), (:other, 1), (:missing, 0), (:exists, 0))
  FileControl.rename_new_in.answer_next(:failed(e))
  with Storage = open() { expect set_aside("mine", :outdated) fails Problem { .. } }

  [run] = io.list_names("b/set-aside") else panic("the run has no folder")
  expect Log.line.calls.map(call => "{call.args.s}").filter(line => line.contains("b/mine"))
    == List.filled(
      notices,
      "\"b/mine\" wasn't this run's report, and may now be in set-aside/{run}/mine",
    )
}

test "a rename replaces nothing" {
  with Storage = open() {
    storage.create(:second, "draft", 1s)
    storage.rename(:second, "draft", "x/A.JPG", 1s)
    storage.create(:second, "draft", 1s)
    expect storage.rename(:second, "draft", "x/A.JPG", 1s) fails Problem {
      reason: :unwritable(:error(:exists)),
      ..,
    }
  }
}

test "opening a drive removes old drafts, and keeps another run out" {
  _first = open()
  expect io.list_names("a/.offload-drafts") == []
  expect open() fails Refusal { message: "a: another run is using it" }
}

test "a drive must exist, and be apart from the cards and the other drive" {
  file_details.make_symlink("a", "alias")
  expect Folders.open(:offloading, ["card"], ["a", "c"], 1s, 6) fails Refusal {
    message: "c: no such file or folder",
  }

  others: List<Path> = ["a", "alias", "a/.offload-drafts", ".", "card", "card/DCIM"]
  for other in others {
    _ = Folders.open(:offloading, ["card"], ["a", other], 1s, 6) catch e {
      expect e.message.ends_with("must be separate folders")
      continue
    }

    panic("{other.display()} was accepted")
  }
}
