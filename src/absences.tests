// What a folder that has gone may cost. end_to_end/pulled_folders.tests has what the user sees.
import exec { FakeStreams, Scripts }
import io
import sim
import ./archive
import ./budget { Budget }
import ./fake_disk { disk, lagging, offload_one, open_for, patience, without_programs }
import ./offload
import ./restore
import ./storage { Storage }

with Fs, Disk, FileInfo, FileControl = disk()
with Exec, Scripts = without_programs(), Net = FakeStreams.new()

type FileCount = Int where 2 <= it <= 24
type ManyAttempts = Int where 1 <= it <= 40

// Only the program's own waits take any time.
fn fill_one(files: Size) {
  sim.set_max_delay(0ms)
  Exec.register("dd", exec.Script {})
  for n in 0..files { Fs.files["one/DCIM/{n}.JPG"] = [u8(n)] }
}

fn with_attempts(attempts: storage.Attempts) -> Budget {
  Budget { ..lagging, patience: Patience { ..patience, attempts } }
}

fn pull(folders: [Path]) {
  for folder in folders {
    io.rename(folder, "{folder}.gone") catch e { panic("{e}") }
  }
}

test "whichever folder goes while offloading, it costs a few seconds, and no needless reading" (
  files: FileCount,
  attempts: ManyAttempts,
) {
  set_time_limit(120s)
  fill_one(files)
  (gone, reads_per_file, copies): (List<Path>, Int?, Int) = each(
    (["one"], 0, 1),
    (["one/DCIM"], 0, 1),
    (["a"], 3, files),  // The card is read twice, and the other drive's copy is read back.
    (["a/.offload-drafts"], none, files),
    (["a", "b"], 0, 1),
  )

  start = Clock.monotonic()
  with Storage = open_for(:offloading, ["one"], ["a", "b"]) {
    _ = offload.offload_card(
      0,
      "trip",
      with_attempts(attempts),
      so_far => if so_far.outcomes.size == 1 { pull(gone) },
    )
  }

  expect Clock.monotonic() - start < 4s
  expect Fs.files.count((path, _) => path.starts_with("b") and path.contains("originals")) == copies

  // The first file takes four reads, and the one that meets the loss may take one in vain.
  if reads_per_file is some(reads) { expect Disk.read_at.calls.size <= 5 + (files - 1) * reads }
}

test "whichever folder goes while restoring, it costs a few seconds" (
  files: FileCount,
  attempts: ManyAttempts,
) {
  set_time_limit(120s)
  fill_one(files)
  offload_one()
  io.make_folders("out")
  (gone, restored): (List<Path>, Int) =
    each((["a"], files), (["a/originals"], files), (["out"], 1), (["out/.offload-drafts"], 1))

  start = Clock.monotonic()
  with Storage = open_for(:restoring, ["a", "b"], ["out"]) {
    rebuilds = restore.restore_cards(
      2,
      "trip",
      archive.list_tags(2, "trip", patience),
      with_attempts(attempts),
      so_far => if so_far.files.size == 1 { pull(gone) },
      _ => {},
    )

    expect rebuilds[0].files.count(file => file.found is not none) == restored
  }

  expect Clock.monotonic() - start < 4s
}
