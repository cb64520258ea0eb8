import sim
import ./fake_storage { Effect, FakeStorage, Operation, Trouble, drafts_begun, small_budget, stall }
import ./messages
import ./model { cat_record }
import ./storage { Storage }

with Storage = FakeStorage {}

test "a report may go anywhere on a drive that the backups don't need" {
  for path in [
    "offload.txt",
    "jobs/smith/offload.txt",
    ".hidden/..x/été 2",
    "originals.txt",
    "originals-list/offload.txt",
    "jobs/originals/offload.txt",
    "jobs/records/smith/{cat_record}",
    "records/offload.txt",
    "records/smith/offload.txt",
  ] {
    expect ReportPath.of(path) is not none
  }
}

test "a report's path names a file, and can't leave the drive" {
  for path in ["", ".", "..", "/", "/x", "x/", "x//y", "./x", "../one/x", "x/../../y", "x\0"] {
    expect ReportPath.of(path) is none
  }
}

test "a report can't be in the way of the backups, even on a disk like exFAT" {
  for path in [
    "originals",
    "originals/DCIM",
    "set-aside",
    "set-aside/run/offload.txt",
    ".offload-drafts",
    ".offload-drafts/offload.txt",
    "records",
    "records/smith",
    "records/smith/{cat_record}",
    "records/smith/{cat_record}/offload.txt",
  ] {
    for spelling in [copy path, path.upper_ascii(), "{path.replace("/", "./")}.."] {
      expect ReportPath.of(spelling) is none
    }
  }
}

test "whatever the program keeps on a drive, no report can have its name or a folder's above it" (
  file: Text,
  contents: List<u8>,
) {
  digest = sha256.sha256(contents)
  for path in [
    naming.copy_path(file, digest),
    naming.record_path("Day_2-b", naming.tag_of(digest)),
    naming.set_aside_path("run", file),
    naming.draft_path(contents),
  ] {
    var rest = path[..]
    loop {
      expect ReportPath.of(rest) is none
      rest = rest[..rest.bytes.find_last('/') else break]
    }
  }
}

const report_path = "jobs/offload.txt"
const report_text = "one: SAFE\ntwo: NOT\n  why\n"

fn save_a_report() -> Saving {
  Report(report_path, ["one: SAFE", "two: NOT\n  why"]).save(:second, small_budget)
}

test "a report reaches its drive, though that stalls, fails or corrupts it at any step" {
  operation = each(Operation.look_up, :create, :write, :flush, :evict, :read, :rename, :sync)
  effect = each(stall, Effect.error(:other), :corrupt)
  Storage.troubles = [Trouble { device: :target(:second), operation, effect, times: 2 }]
  expect save_a_report() == :saved
  expect Storage.files.keys() == [(:target(:second), report_path)]
  expect Storage.contents(:second, report_path) == report_text.bytes
}

test "a report that's there is kept, and any other file is set aside" {
  there = each(report_text, "", "one: NOT\n")
  Storage.files[(:target(:second), report_path)] = copy there.bytes
  expect save_a_report() == :saved
  expect Storage.contents(:second, report_path) == report_text.bytes
  if there == report_text {
    expect drafts_begun() == [] and Storage.set_aside never called
  } else {
    expect Storage.contents(:second, "set-aside/{report_path}") == there.bytes
  }
}

test "an earlier report stays where it is unless the new one is verified" {
  Storage.files[(:target(:second), report_path)] = copy "earlier".bytes
  (effect, reason) =
    each((Effect.corrupt, storage.Reason.corrupt_copy), (:error(:full), :unwritable(:error(:full))))
  Storage.troubles = [Trouble { device: :target(:second), operation: :write, effect }]
  expect save_a_report() == :not_saved([Problem { device: :target(:second), reason }])
  expect Storage.paths(:target(:second)) == [report_path]
  expect Storage.contents(:second, report_path) == "earlier".bytes
}

test "an interrupt at any moment leaves the new report, or else the earlier one and a problem" {
  sim.set_max_delay(0ms)
  Storage.files[(:target(:second), report_path)] = copy "earlier".bytes
  Storage.troubles = Operation.all.map(operation => Trouble {
    device: :target(:second),
    operation,
    effect: :lag(1s),
  })

  is_saved = tasks.limit_waits(0.5s + 1s * each(0..60), () => save_a_report()) == :saved
  expect Storage.contents(:second, report_path)
    == if is_saved { report_text.bytes } else { "earlier".bytes }
}

test "an interrupt stops a report within seconds, whichever call hangs as it takes its place" {
  Storage.files[(:target(:second), report_path)] = copy "earlier".bytes
  (operation, after, told) = each(
    (Operation.rename, 0, "not saved on second: interrupted"),
    (:prepare_aside, 0, "not saved on second: interrupted"),
    (:set_aside, 0, "not saved on second: interrupted"),
    (:sync_aside, 0, "not saved on second: interrupted"),
    (:rename, 1, "not saved on second: interrupted"),
    (:sync, 2, "saved on second: interrupted before it was synced, so eject the drive with care"),
  )

  Storage.troubles = [Trouble { device: :target(:second), operation, effect: stall, after }]
  start = Clock.monotonic()
  saving = tasks.limit_waits(1s, () => save_a_report())
  expect Clock.monotonic() - start < 7s
  expect messages.report_notice(:second, saving) == "offload: report {told}"
}
