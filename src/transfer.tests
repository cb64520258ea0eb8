import sim
import system
import ./fake_storage {
  Effect, FakeStorage, Operation, Trouble, drafts_begun, patience, small_budget, stall,
}
import ./naming
import ./storage { Storage }

with Storage = FakeStorage {}

const picture = "a picture of five chunks"[..20]

fn copy_of(contents: [u8]) -> Outcome {
  Storage.put(0, "A.JPG", contents)
  var absences = Absences()
  transfer(0, listing.list_card(0, patience).files[0], Target.all, small_budget, edit absences)
}

// Expects that just these drives were verified and hold the copy, and that nothing else is left.
fn expect_saved(outcome: Outcome, contents: [u8], drives: [Target]) {
  expect outcome.backups.map(backup => backup.drive) == drives
  path = naming.copy_path("A.JPG", sha256.sha256(contents))
  for drive in Target.all {
    if drives.has(drive) {
      expect Storage.paths(:target(drive)) == [path] and Storage.contents(drive, path) == contents
    } else {
      expect Storage.paths(:target(drive)) == []
    }
  }
}

test "a file of any size reaches both drives" (contents: List<u8>) {
  outcome = copy_of(contents)
  expect outcome.problems == []
  expect_saved(outcome, contents, Target.all)
}

test "both readings of the card come from the card itself" {
  _ = copy_of(picture)
  expect Storage.evict.calls.count(call => call.args.device == :source(0)) == 2
}

test "a rerun reads the copies back, and writes only the one that's missing" {
  _ = copy_of(picture)
  Storage.files.retain((key, _) => key.0 != :target(:second))
  expect_saved(copy_of(picture), picture, Target.all)
  expect drafts_begun()[2..] == [:second]
}

test "a copy that can't be read is set aside, and a new one counts" {
  _ = copy_of(picture)
  Storage.troubles = [
    Trouble {
      device: :target(:first),
      operation: :read,
      effect: :error(:other),
      path: "originals/",
    },
  ]

  outcome = copy_of(picture)
  expect outcome.problems == [] and outcome.backups.size == 2
  path = naming.copy_path("A.JPG", sha256.sha256(picture))
  expect Storage.paths(:target(:first)) == [path, "set-aside/{path}"]
}

type Ailment = bad_sector | unopenable | passing_error | hang | busy

fn Ailment.troubles(self, device: storage.Device) -> List<Trouble> {
  on_copy = Trouble { device, operation: :read, effect: :error(:other), path: "originals/" }
  match self {
    :bad_sector => [Trouble { ..on_copy, after: each(0..11) }]
    :passing_error => [Trouble { ..on_copy, times: 2 }]
    :hang => [Trouble { ..on_copy, operation: each(Operation.evict, :read, :sync), effect: stall }]
    :busy => [Trouble { ..on_copy, effect: :error(:busy) }]

    // It's synced twice, before and after its replacement is drafted.
    :unopenable => {
      effect = Effect.error(each(system.FsError.denied, :other))
      [
        Trouble { ..on_copy, effect },
        Trouble { ..on_copy, effect, operation: :evict },
        Trouble { ..on_copy, effect, operation: :sync, times: 2 },
      ]
    }
  }
}

test "whatever ails a copy, it's kept, and gives way just to a verified one after a lasting error" {
  _ = copy_of(picture)
  drive = each(Target.all)
  device = storage.Device.target(drive)
  ailment = each(Ailment.all)
  Storage.troubles = ailment.troubles(device)
  is_drive_sound = each(true, false)
  if not is_drive_sound {
    Storage.troubles.push(Trouble { device, operation: :write, effect: :corrupt })
  }

  outcome = copy_of(picture)
  path = naming.copy_path("A.JPG", sha256.sha256(picture))
  is_replaced = is_drive_sound and ailment is :bad_sector | :unopenable
  expect Storage.paths(device) == if is_replaced { [path, "set-aside/{path}"] } else { [path] }
  expect Storage.paths(device).all(kept => Storage.contents(drive, kept) == picture.bytes)
  expect outcome.backups.any(backup => backup.drive == drive)
    == (is_replaced or ailment is :passing_error)
}

test "a drive that stalls or fails twice, at any step, still gets its copy" {
  operation = each(Operation.look_up, :create, :write, :flush, :evict, :read, :rename, :sync)
  effect = each(stall, Effect.error(:other))
  Storage.troubles = [Trouble { device: :target(:second), operation, effect, times: 2 }]
  expect_saved(copy_of(picture), picture, Target.all)
}

test "a chunk that's corrupted once, anywhere on its way, is copied again" {
  (device, operation, calls) = each(
    (storage.Device.source(0), Operation.read, 21),
    (:target(:first), :write, 10),
    (:target(:second), :read, 10),
  )

  after = each(0..calls)
  Storage.troubles = [Trouble { device, operation, effect: :corrupt, after, times: 1 }]
  expect_saved(copy_of(picture), picture, Target.all)
}

test "a drive that always corrupts is blamed, and the other gets its copy" {
  Storage.troubles = [Trouble { device: :target(:first), operation: :write, effect: :corrupt }]
  outcome = copy_of(picture)
  expect outcome.problems == [Problem { device: :target(:first), reason: :corrupt_copy }]
  expect_saved(outcome, picture, [:second])
}

test "a card that always corrupts is blamed, and nothing is saved" {
  Storage.troubles = [Trouble { device: :source(0), operation: :read, effect: :corrupt }]
  outcome = copy_of(picture)
  expect outcome.problems == [Problem { device: :source(0), reason: :reads_differ }]
  expect_saved(outcome, picture, [])
}

test "a card that dies partway is blamed, and leaves no draft" {
  Storage.troubles = [
    Trouble { device: :source(0), operation: :read, effect: stall, after: each(0..22) },
  ]
  outcome = copy_of(picture)
  expect outcome.problems == [Problem { device: :source(0), reason: :unreadable(:stalled) }]
  expect_saved(outcome, picture, [])
}

test "a drive that fills up isn't tried again, and gets its space back" {
  Storage.capacity[:second] = each(0, 10, 19)
  outcome = copy_of(picture)
  expect outcome.problems
    == [Problem { device: :target(:second), reason: :unwritable(:error(:full)) }]
  expect_saved(outcome, picture, [:first])
  expect drafts_begun().size == 2
}

test "a slow drive makes reading wait" {
  sim.set_max_delay(0ms)
  Storage.troubles = [Trouble { device: :target(:second), operation: :write, effect: :lag(0.5s) }]
  contents = List.filled(400, u8(7))

  // By then the card has been read once, for its checksum, and the drive has written ten chunks.
  // Reading is two chunks ahead of it, and each chunk takes two calls.
  _ = tasks.limit_waits(10.25s, () => copy_of(contents))
  reads =
    Storage.read.calls.filter(call => call.args.device == :source(0) and call.result is :ok(_))
  expect reads.size == 201 + 2 * (10 + 2)
}

fn a_record() -> Record {
  Record.of("trip", [Entry { path: "A.JPG", digest: sha256.sha256(picture) }])
    else panic("it was refused")
}

test "a record reaches both drives, though one stalls, fails or corrupts it at any step" {
  operation = each(Operation.look_up, :create, :write, :flush, :evict, :read, :rename, :sync)
  effect = each(stall, Effect.error(:other), :corrupt)
  Storage.troubles = [Trouble { device: :target(:second), operation, effect, times: 2 }]
  record = a_record()
  expect save_record(record, small_budget).backups.map(backup => backup.drive) == Target.all
  for drive in Target.all {
    expect Storage.paths(:target(drive)) == [record.path()]
    expect Storage.contents(drive, record.path()) == record.text()
  }
}

test "a record that's there is kept, and a damaged one is set aside" {
  record = a_record()
  Storage.files[(:target(:first), record.path())] = record.text()
  Storage.files[(:target(:second), record.path())] = copy "torn".bytes
  expect save_record(record, small_budget).backups.size == 2
  expect drafts_begun() == [:second]
  expect Storage.contents(:second, record.path()) == record.text()
  expect Storage.contents(:second, "set-aside/{record.path()}") == "torn".bytes
}

fn restore_of(contents: [u8]) -> Restored {
  Storage.put(0, "copy", contents)
  stored = checksums.read_source_file(0, listing.list_card(0, patience).files[0], small_budget)
  restore(stored, "tag", Entry { path: "A.JPG", digest: sha256.sha256(contents) }, small_budget)
}

test "a file of any size is restored under its card's tag" (contents: List<u8>) {
  expect restore_of(contents).entry.path == "A.JPG"
  expect Storage.paths(:target(restore_folder)) == ["tag/A.JPG"]
  expect Storage.contents(restore_folder, "tag/A.JPG") == contents
}

test "a restore that fails at any step blames the right device, and leaves nothing" {
  folder = storage.Device.target(restore_folder)
  error = Effect.error(:other)
  trouble = each(
    Trouble { device: :source(0), operation: :read, effect: each(error, :corrupt), after: 15 },
    Trouble { device: folder, operation: each(Operation.write, :read), effect: :corrupt },
    Trouble {
      device: folder,
      operation: each(Operation.create, :write, :evict, :rename),
      effect: error,
    },
  )

  Storage.troubles = [trouble]
  _ = restore_of(picture) catch problem {
    expect problem.device == trouble.device and Storage.paths(folder) == []
    return
  }

  panic("it was restored")
}

test "a file that has taken the name meanwhile stays, and counts only if it matches" {
  there = each(picture, "edited")
  Storage.files[(:target(restore_folder), "tag/A.JPG")] = copy there.bytes
  if there == picture {
    _ = restore_of(picture)
  } else {
    expect restore_of(picture) fails Problem { reason: :in_the_way, .. }
  }

  expect Storage.paths(:target(restore_folder)) == ["tag/A.JPG"]
  expect Storage.contents(restore_folder, "tag/A.JPG") == there.bytes
}

test "a damaged copy is still replaced after the call to set it aside has timed out" {
  path = naming.copy_path("A.JPG", sha256.sha256(picture))
  Storage.files[(:target(:first), path)] = copy "torn".bytes
  if each(true, false) {
    Storage.set_aside.answer_next(:timed_out)
  } else {
    Storage.troubles = [Trouble { device: :target(:first), operation: :set_aside, effect: stall }]
  }

  outcome = copy_of(picture)
  expect outcome.problems == [] and outcome.backups.size == 2
  expect Storage.paths(:target(:first)) == [path, "set-aside/{path}"]
}
