import sim
import system
import ./fake_storage {
  Effect, FakeStorage, Operation, Trouble, call_faults, drafts_begun, giving_up_after, patience,
  small_budget, stall,
}
import ./messages
import ./model { BadFiles, copy_path_of, line_of, model_tried, tag_of }
import ./offload_job
import ./stalls { GivenUp }
import ./storage { Storage, Target }

with Storage = FakeStorage {}

const folder = Device.target(restore_folder)

// Puts a card on both drives as the README describes it, and returns its tag. Each of its files is
// NAME.JPG, and holds NAME. The names have to be in order.
fn store(names: [Text]) -> Text {
  record = names.map(name => line_of("{name}.JPG", name)).join("")
  for source in 0..2 {
    Storage.put(source, "records/trip/{tag_of(record)}.sha256", record)
    for name in names { Storage.put(source, copy_of(name), name) }
  }

  tag_of(record)
}

fn copy_of(name: Str) -> Text { copy_path_of("{name}.JPG", name) }
fn numbered(count: Size) -> List<Text> { List.filled_by(count, n => "IMG_{n}") }

fn restore_all(tags: [Text], drives: Size = 2, budget: Budget = small_budget) -> List<Rebuild> {
  restore_cards(drives, "trip", tags, budget, _ => {}, _ => {})
}

fn holds(tag: Str, name: Str) -> Bool {
  Storage.contents(restore_folder, "{tag}/{name}.JPG") == name.bytes
}

test "a rerun reads back what's there, and needs no copy for it" {
  tag = store(["A", "B"])
  expect restore_all([tag])[0].is_restored()
  Storage.files.retain((key, _) => not key.1.contains("originals/A") and key.1 != "{tag}/B.JPG")
  expect restore_all([tag])[0].is_restored() and holds(tag, "A") and holds(tag, "B")
  expect drafts_begun().size == 3 and Storage.paths(folder).size == 2
}

type State = good | missing | damaged | failing | hanging

fn State.inflict(self, source: Source, path: Str) {
  trouble = Trouble { device: :source(source), operation: :read, effect: stall, path }
  match self {
    :good => {}
    :missing => _ = Storage.files.swap_remove((:source(source), path))
    :damaged => Storage.put(source, path, "junk")
    :failing => Storage.troubles.push(Trouble { ..trouble, effect: :error(:other) })
    :hanging => Storage.troubles.push(trouble)
  }
}

test "a record or a file comes from the first drive that has a good one" {
  tag = store(["A"])
  is_record = each(true, false)
  path = if is_record { "records/trip/{tag}.sha256" } else { copy_of("A") }
  states = [each(State.all), each(State.all)]
  for source, state in states { state.inflict(source, path) }

  rebuild = restore_all([tag])[0]
  expect rebuild.is_restored() == states.has(:good)
  expect Storage.paths(folder) == if states.has(:good) { ["{tag}/A.JPG"] } else { [] }
  problems = if is_record { rebuild.record.problems } else { rebuild.files[0].problems }
  expect problems.map(problem => problem.device)
    == [Device.source(0), :source(1)][..states.find(:good) else 2]
  expect Storage.look_up.calls.any(call => call.args.device == :source(1)) == (states[0] != :good)
}

test "a drive or a folder that stalls, fails or corrupts twice, at any step, is tried again" {
  tag = store(["A"])
  (device, operation) = each(
    [Operation.look_up, :evict, :read].map(operation => (Device.source(0), operation))
      + [Operation.look_up, :create, :write, :flush, :evict, :read, :rename, :sync].map(
        operation => (folder, operation)
      )
  )

  effect = each(stall, Effect.error(:other), :corrupt)
  path = if device == folder { "" } else { each("records/", "originals/") }
  Storage.troubles = [Trouble { device, operation, effect, path, times: 2 }]
  expect restore_all([tag], 1)[0].is_restored() and holds(tag, "A")
  expect Storage.paths(folder).size == 1
}

test "a folder that fails isn't blamed on a drive, and the rest is still restored" {
  tag = store(["A", "BBBBB", "C"])
  Storage.capacity[restore_folder] = 3
  rebuild = restore_all([tag])[0]
  expect rebuild.files.map(file => file.problems)
    == [[], [Problem { device: folder, reason: :unwritable(:error(:full)) }], []]
  expect Storage.paths(folder) == ["{tag}/A.JPG", "{tag}/C.JPG"] and not rebuild.is_restored()
}

test "a file is left untried only after enough stalls in a row" (bad: BadFiles) {
  max_stalls = each(1..=4)
  device = each(Device.source(0), folder)
  names = numbered(bad.size)
  tag = store(names)
  for n, is_bad in bad {
    if is_bad {
      Storage.troubles.push(Trouble { device, operation: :look_up, effect: stall, path: names[n] })
    }
  }

  rebuild = restore_all([tag], 1, giving_up_after(max_stalls))[0]
  tried = model_tried(bad, max_stalls)
  for n, is_bad in bad { expect holds(tag, names[n]) == (n < tried and not is_bad) }
  expect rebuild.tally.stalls.given_up
    == [GivenUp { device, stalls: max_stalls }].filter(_ => tried < bad.size)
}

test "a dead drive is given up though only some files are asked of it, and each card tries it anew" {
  names = numbered(10)
  tags = [store(names), store(names[..8])]
  for n in 0..10 by 2 { State.missing.inflict(0, copy_of(names[n])) }
  State.hanging.inflict(1, "originals/")
  for rebuild in restore_all(tags) {
    expect rebuild.tally.stalls.given_up == [GivenUp { device: :source(1), stalls: 3 }]
    expect holds(rebuild.tag, "IMG_7")
  }

  expect Storage.read.calls.count(call => call.args.device == :source(1)) == 2 * 3 * 3
}

// Whatever has a recorded name is whole, and a card that's called restored has all its files.
fn restore_and_check(tag: Str, names: [Text]) {
  // In smaller chunks, the record would take so many calls that not every single fault got a run.
  budget = Budget { ..small_budget, chunk_size: 8 }
  if restore_all([tag], 2, budget)[0].is_restored() { expect names.all(name => holds(tag, name)) }
  for name in names {
    expect holds(tag, name) or Storage.contents(restore_folder, "{tag}/{name}.JPG") is none
  }
}

test "when calls are lost or land late, or the program crashes, only whole files get their names" {
  names: List<Text> = ["A", "a picture"]
  tag = store(names)

  simulate(
    only: [each(call_faults + [:crash])],
    () => sim.with_crashes(() => restore_and_check(tag, names)),
  )
  expect restore_all([tag])[0].is_restored()
  restore_and_check(tag, names)
}

test "an interrupt at any moment stops at once, leaves no draft, and can be resumed" {
  sim.set_max_delay(0ms)
  names = numbered(2)
  tag = store(names)
  Storage.troubles = Operation.all.flat_map(operation => {
    [Device.source(0), folder].map(device => Trouble { device, operation, effect: :lag(10ms) })
  })

  start = Clock.monotonic()
  moment = 5ms + 10ms * each(0..195)
  expect not tasks.limit_waits(moment, () => restore_all([tag]))[0].is_restored()
  expect Clock.monotonic() - start <= moment + 20ms
  expect Storage.paths(folder).all(path => not path.ends_with(".part"))
  expect restore_all([tag])[0].is_restored() and names.all(name => holds(tag, name))
}

// There are so few of each that cards often share names, pictures or their whole record.
const odd_paths: List<Text> = [
  "A",
  "A.JPG",
  "DCIM/A.JPG",
  "DCIM/a\\b\n",
  "DCIM/100/.hidden",
  "\u{10FEFF}",
]

type SomeCard = Int where 0 <= it <= 2
type SomePath = Int where 0 <= it <= 5
data Shot { card: SomeCard, path: SomePath, subject: SomeCard }
type Shots = List<Shot> where it.size <= 8

fn files_of(device: Device, below: Str) -> Map<Text, List<u8>> {
  var files = Map<Text, List<u8>>()
  for key, contents in Storage.files {
    if key.0 == device and key.1.strip_prefix(below) is some(path) { files[path] = contents }
  }

  files
}

test "a safe card is restored from either drive alone, with exactly its paths and bytes" (
  shots: Shots,
) {
  for shot in shots {
    Storage.put(shot.card, odd_paths[shot.path], "shot".repeat(shot.subject))
  }

  finished = offload_job.offload_cards(3, "trip", small_budget)
  cards = [0, 1, 2].map(card => files_of(:source(card), ""))
  drive = files_of(:target(each(Target.all)), "")

  Storage.files.clear()
  for path, contents in drive { Storage.put(0, path, contents) }
  tags = archive.list_tags(1, "trip", patience)
  expect restore_all(tags, 1).all(rebuild => rebuild.is_restored())
  restored = tags.map(tag => files_of(folder, "{tag}/"))
  expect restored.all(files => cards.has(files))
  for findings in finished.map(card => card.findings) {
    expect (findings.verdict() is :safe_to_erase) == restored.has(cards[findings.card])
  }
}

fn conclusion_of(tag: Str, drives: Size = 2) -> List<Text> {
  text = messages.restore_conclusion(restore_all([copy tag], drives)[0], "trip")
  text.lines().map(line => line.trim_prefix("{tag}: ").replace(tag, "TAG"))
}

test "each record and copy that's passed over is named as the run goes" {
  tag = store(["A", "B"])
  State.damaged.inflict(0, "records/trip/{tag}.sha256")
  State.failing.inflict(0, copy_of("A"))
  State.missing.inflict(0, copy_of("B"))
  State.damaged.inflict(1, copy_of("B"))
  var told = ""
  _ = restore_cards(
    2,
    "trip",
    [tag],
    small_budget,
    so_far => told.add("{messages.restore_progress(so_far, "trip")}\n"),
    _ => {},
  )
  expect told.lines() == [
    "passed over source0/records/trip/{tag}.sha256: it's damaged",
    "{tag}: records/trip/{tag}.sha256: verified",
    "passed over source0/{copy_of("A")}: can't read source0: {system.FsError.other}",
    "{tag}: 1/2 A.JPG: verified",
    "passed over source0/{copy_of("B")}: there's no such file",
    "passed over source1/{copy_of("B")}: it's damaged",
    "{tag}: 2/2 B.JPG: no good copy",
  ]
}

test "failing hardware adds its reasons, but a restored card has none" {
  tag = store(numbered(5))
  State.hanging.inflict(0, "originals/")
  expect conclusion_of(tag) == ["RESTORED: 5 files verified"]

  Storage.files.retain((key, _) => key.0 != folder)
  State.damaged.inflict(1, copy_of("IMG_4"))
  expect conclusion_of(tag) == [
    "INCOMPLETE: only 4 of 5 files verified",
    "  can't read source0: it timed out (IMG_0.JPG and 2 more)",
    "  no good copy (IMG_4.JPG)",
    "  gave up on source0 after 3 stalls in a row: raise --max-stalls to go on",
  ]
}

test "a file that no drive was asked for isn't said to lack a copy, and counts if it's there" {
  tag = store(numbered(5))
  State.hanging.inflict(0, "originals/")
  Storage.files[(folder, "{tag}/IMG_4.JPG")] = copy "IMG_4".bytes
  expect conclusion_of(tag, 1) == [
    "INCOMPLETE: only 1 of 5 files verified",
    "  no good copy (IMG_0.JPG and 2 more)",
    "  can't read source0: it timed out (IMG_0.JPG and 2 more)",
    "  gave up on source0 after 3 stalls in a row: raise --max-stalls to go on",
  ]
}

test "a folder's fault isn't put down to the copy, even after a drive was passed over" {
  tag = store(["A"])
  State.missing.inflict(0, copy_of("A"))
  Storage.capacity[restore_folder] = 0
  expect conclusion_of(tag)
    == ["INCOMPLETE: only 0 of 1 file verified", "  can't write to first: the disk is full (A.JPG)"]
}

test "a record that a drive won't give up is named with the drive's reason" {
  tag = store(["A"])
  State.hanging.inflict(0, "records/")
  State.damaged.inflict(1, "records/trip/{tag}.sha256")
  expect conclusion_of(tag) == [
    "INCOMPLETE: no good record",
    "  can't read source0: it timed out (records/trip/TAG.sha256)",
  ]
}

test "after an interrupt, a card that wasn't reached still has its record" {
  tags = [store(["A"]), store(["B"])]
  State.hanging.inflict(0, "originals/")
  rebuilds = tasks.limit_waits(5s, () => restore_all(tags))
  expect rebuilds.map(rebuild => messages.restore_conclusion(rebuild, "trip")) == [
    "{tags[0]}: INCOMPLETE: only 0 of 1 file verified\n  interrupted (A.JPG)",
    "{tags[1]}: INCOMPLETE: only 0 of 1 file verified",
  ]
}
