import sim
import ./fake_storage {
  Effect, FakeStorage, Operation, Trouble, call_faults, giving_up_after, small_budget, stall,
}
import ./messages
import ./model { BadFiles, copy_path_of, line_of, model_tried, tag_of }
import ./offload_job
import ./stalls { GivenUp }
import ./storage { Device, Storage }
import ./verdict { Verdict }

with Storage = FakeStorage {}

fn verdicts(cards: Size, budget: Budget = small_budget) -> List<Verdict> {
  offload_job.offload_cards(cards, "trip", budget).map(card => card.findings.verdict())
}

fn fill_card(card: Source, files: Size) {
  for n in 0..files {
    Storage.put(card, "DCIM/{n}.JPG", "picture {n} of card {card}")
  }
}

// What a drive has to hold for this card: its copies, and its record as README.md describes it.
fn model_files(card: Source) -> Map<Text, List<u8>> {
  var files = Map<Text, List<u8>>(), record = ""
  for path in Storage.paths(:source(card)) {
    contents = Storage.files.get((:source(card), path)) else panic("it was just listed")
    files[copy_path_of(path, contents)] = contents
    record.add(line_of(path, contents))
  }

  files["records/trip/{tag_of(record)}.sha256"] = copy record.bytes
  files
}

fn is_on_both_drives(card: Source) -> Bool {
  model_files(card).all((path, contents) => {
    Target.all.all(drive => Storage.contents(drive, path) == contents)
  })
}

// Every finished file has the contents that its name promises.
fn has_only_whole_originals() -> Bool {
  Storage.files.all((key, contents) => {
    not (key.1.starts_with("originals/") or key.1.starts_with("records/"))
      or key.1.contains(tag_of(contents))
  })
}

// There are so few of each that names and contents are often the same on several cards.
type SomeCard = Int where 0 <= it <= 2
type Few = Int where 0 <= it <= 2
data Shot { card: SomeCard, name: Few, subject: Few }
type Shots = List<Shot> where it.size <= 8

fn shoot(shots: [Shot]) {
  for card in 0..3 { Storage.put(card, "INDEX.JPG", "") }
  for shot in shots {
    Storage.put(shot.card, "DCIM/{shot.name}.JPG", "shot".repeat(shot.subject) + "!")
  }
}

test "whichever card is slowest, both drives hold just what a model says" (
  shots: Shots,
  slowest: SomeCard,
) {
  shoot(shots)
  expected = Set.of([0, 1, 2].flat_map(card => model_files(card).keys())).keys().sorted()
  Storage.troubles = [Trouble { device: :source(slowest), operation: :read, effect: :lag(1s) }]
  for _ in 0..2 {
    expect simulate(only: [], () => verdicts(3)) == List.filled(3, Verdict.safe_to_erase)
    for drive in Target.all { expect Storage.paths(:target(drive)) == expected }
    for card in 0..3 { expect is_on_both_drives(card) }
  }
}

type Hardware = card | first | second
type Mishap = lag | stall | error | full | corrupt
type Count = Int where 0 <= it <= 24

data Accident {
  hardware: Hardware,
  operation: Operation,
  mishap: Mishap,
  after: Count,
  times: Count,
}

type Accidents = List<Accident> where it.size <= 6

fn Accident.trouble(self) -> Trouble {
  device: Device = match @hardware {
    :card => :source(0)
    :first => :target(:first)
    :second => :target(:second)
  }

  effect: Effect = match @mishap {
    :lag => :lag(3s)
    :stall => stall
    :error => :error(:other)
    :full => :error(:full)
    :corrupt => :corrupt
  }

  Trouble { device, operation: @operation, effect, after: @after, times: @times }
}

// - `seen`: the files that each card has found in their places since it last did any copying.
// - `set_aside`: the files that each card has asked to have set aside.
type CardTrails {
  seen: Set<(Source, Device, Text)> = Set(),
  set_aside: Set<(Source, Device, Text)> = Set(),
}

shared port Trails = CardTrails { note_look, note_copying, note_set_aside, is_excused }
with Trails = CardTrails {}

fn CardTrails.note_look(edit self, card: Source, device: Device, path: Str, is_there: Bool) {
  if is_there {
    @seen.add((card, device, path))
  } else {
    _ = @seen.swap_remove((card, device, path))
  }
}

fn CardTrails.note_copying(edit self, card: Source) { @seen.retain(key => key.0 != card) }

fn CardTrails.note_set_aside(edit self, card: Source, device: Device, path: Str) {
  @note_copying(card)
  @set_aside.add((card, device, path))
}

// If this card's last look found the file, then whatever took it away came after that look.
fn CardTrails.is_excused(self, card: Source, device: Device, path: Str) -> Bool {
  @seen.has((card, device, path))
    and @set_aside.any(key => key.0 != card and key.1 == device and key.2 == path)
}

// The fake can't tell whose call it answers, so each card's calls pass through one of these.
type Witness { card: Source }

Witness is Storage {
  forward name, list, evict, read, write, rename

  fn look_up(self, device: Device, path: Str) -> Storage.look_up {
    answer = Storage.look_up(device, path)
    Trails.note_look(@card, device, path, answer is :ok(some(:file(_, _))))
    answer
  }

  // No copy is verified without a sync, so a look that comes before one isn't a last look.
  fn change(self, drive: Target, path: Str, kind: storage.Change) -> Storage.change {
    if kind is :sync { Trails.note_copying(@card) }
    Storage.change(drive, path, kind)
  }

  fn set_aside(self, drive: Target, path: Str, damage: storage.Damage) -> Storage.set_aside {
    Trails.note_set_aside(@card, :target(drive), path)
    Storage.set_aside(drive, path, damage)
  }
}

fn offload_witnessed(card: Source, budget: Budget = small_budget) -> Findings {
  with Storage = Witness { card } {
    offload_card(card, "trip", budget, _ => {})
  }
}

// Each copy and record has its name, unless another card set it aside after this card's last look
// at it.
fn is_kept_on_both_drives(card: Source) -> Bool {
  model_files(card).all((path, contents) => {
    Target.all.all(drive => match Storage.contents(drive, path) {
      some(found) => found == contents
      none => {
        Trails.is_excused(card, :target(drive), path)
          and Storage.contents(drive, "set-aside/{path}") == contents
      }
    })
  })
}

// Checks each verdict at the moment when the user would act on it.
fn offload_and_check(cards: Size, budget: Budget = small_budget) {
  tasks.each_index(cards, card => {
    if offload_witnessed(card, budget).verdict() is :safe_to_erase {
      expect is_kept_on_both_drives(card)
    }
  })
}

fn set_aside_as(card: Source, path: Str) {
  with Storage = Witness { card } { storage.set_aside(:first, path, :unreadable, 1s) }
}

test "the check excuses only what another card set aside after this card's last look" {
  for card in 0..2 { Storage.put(card, "A.JPG", "cat") }
  path = copy_path_of("A.JPG", "cat")
  expect offload_witnessed(0).verdict() is :safe_to_erase

  mover = each(0, 1)
  set_aside_as(mover, path)
  expect is_kept_on_both_drives(0) == (mover == 1)

  _ = with Storage = Witness { card: 0 } { Storage.look_up(:target(:first), path) }
  expect not is_kept_on_both_drives(0)
}

test "a shared copy that's set aside before the last look isn't excused, and its card isn't safe" {
  for card in 0..2 { Storage.put(card, "A.JPG", "cat") }
  findings = with Storage = Witness { card: 0 } {
    offload_card(0, "trip", small_budget, so_far => {
      if so_far.recording is none { return }
      Trails.note_set_aside(1, :target(:first), copy_path_of("A.JPG", "cat"))
      _ = Storage.set_aside(:first, copy_path_of("A.JPG", "cat"), :unreadable)
    })
  }

  expect findings.verdict() is :files_unsaved and not is_kept_on_both_drives(0)
}

fn expect_rerun_finishes(cards: Size) {
  expect has_only_whole_originals()
  Storage.troubles = []
  Storage.has_short_reads = true
  expect verdicts(cards, whole_records) == List.filled(cards, Verdict.safe_to_erase)
  for card in 0..cards { expect is_on_both_drives(card) }
}

test "whatever the hardware does, a safe card is on both drives, and a rerun finishes" (
  shots: Shots,
  accidents: Accidents,
) {
  shoot(shots)
  Storage.troubles = accidents.map(accident => accident.trouble())
  offload_and_check(3)
  expect_rerun_finishes(3)
}

test "if a card fails to replace a copy that a safe card shares, it isn't safe, and nothing is lost" {
  for card in 0..2 { Storage.put(card, "INDEX.JPG", "") }
  on_copy = Trouble {
    device: :target(:first),
    operation: :evict,
    effect: :error(:full),
    path: "originals/",
  }

  // The second card comes to the copy once the first is done, and its second rename fails.
  Storage.troubles = [
    Trouble { device: :source(1), operation: :list, effect: :lag(1s) },
    Trouble { ..on_copy, times: 2 },
    Trouble { ..on_copy, operation: :rename, after: 2, times: 1 },
  ]

  expect verdicts(2) == [Verdict.safe_to_erase, :files_unsaved]
  path = copy_path_of("INDEX.JPG", "")
  record = model_files(0).keys()[1]
  expect Storage.paths(:target(:first)) == [record, "set-aside/{path}"]
  expect Storage.paths(:target(:second)) == [path, record]
  expect_rerun_finishes(2)
}

// In chunks of 4 bytes, a record would use up a simulation's runs. With this it takes one call.
// The tests that use it also ask the fake for short reads, so that a picture still takes several.
const whole_records = Budget { ..small_budget, chunk_size: 400 }

test "the same holds when calls are lost or land late, and the program crashes" {
  // Only one picture takes two chunks. With more, not every single fault would get a run.
  Storage.has_short_reads = true
  Storage.put(0, "A.JPG", "card 0")
  Storage.put(1, "A.JPG", "1")
  for card in 0..2 { Storage.put(card, "B.JPG", "same") }

  simulate(
    only: [each(call_faults + [:crash])],
    () => sim.with_crashes(() => offload_and_check(2, whole_records)),
  )
  expect_rerun_finishes(2)
}

fn expect_repaired(run: fn()) {
  Storage.has_short_reads = true
  path = copy_path_of("A.JPG", "picture")
  for card in 0..2 { Storage.put(card, "A.JPG", "picture") }
  Storage.files[(:target(:first), path)] = copy "edited".bytes
  run()
  for card in 0..2 { expect is_on_both_drives(card) }
  expect Storage.contents(:first, "set-aside/{path}") == "edited".bytes
}

test "two cards at once repair the same copy, and keep what was there" {
  expect_repaired(() => {
    expect simulate(only: [], () => verdicts(2, whole_records))
      == [Verdict.safe_to_erase, :safe_to_erase]
  })
}

test "a repair loses nothing when calls are lost or land late" {
  expect_repaired(() => {
    simulate(only: [each(call_faults)], () => offload_and_check(2, whole_records))
    expect verdicts(2, whole_records) == [Verdict.safe_to_erase, :safe_to_erase]
  })
}

test "a repair is tried again after any step of setting the old copy aside has failed" {
  expect_repaired(() => {
    operation = each(Operation.prepare_aside, :set_aside, :sync_aside)
    effect = each(stall, Effect.error(:other))
    Storage.troubles = [Trouble { device: :target(:first), operation, effect, times: 1 }]
    expect verdicts(1) == [Verdict.safe_to_erase]
  })
}

test "a card isn't safe while its own call to set a copy aside may still land" {
  Storage.has_short_reads = true
  Storage.put(0, "A.JPG", "cat")
  path = copy_path_of("A.JPG", "cat")
  Storage.files[(:target(:first), path)] = copy "cat".bytes

  // The copy can't be read during the first attempt, but can during the second.
  Storage.troubles = [
    Trouble { device: :target(:first), operation: :read, effect: :error(:denied), path, times: 2 },
  ]

  found = simulate(only: [:late_request], () => verdicts(1, whole_records))
  if found == [Verdict.safe_to_erase] { expect is_on_both_drives(0) }
  expect_rerun_finishes(1)
}

// This one is short enough to take every kind at once, so that a run can mix them.
test "faults of different kinds together lose nothing in a repair" {
  Storage.has_short_reads = true
  path = copy_path_of("A.JPG", "cat")
  Storage.put(0, "A.JPG", "cat")
  Storage.files[(:target(:first), path)] = copy "cot".bytes
  simulate(() => sim.with_crashes(() => offload_and_check(1, whole_records)))
  expect verdicts(1, whole_records) == [Verdict.safe_to_erase] and is_on_both_drives(0)
  expect Storage.contents(:first, "set-aside/{path}") == "cot".bytes
}

test "an interrupt at any moment stops at once, leaves no draft, and can be resumed" {
  sim.set_max_delay(0ms)
  fill_card(0, 2)
  Storage.troubles = Operation.all.flat_map(operation => {
    [Device.source(0), :target(:first)].map(device => Trouble {
      device,
      operation,
      effect: :lag(10ms),
    })
  })

  start = Clock.monotonic()
  moment = 5ms + 10ms * each(0..75)
  expect tasks.limit_waits(moment, () => verdicts(1)) != [Verdict.safe_to_erase]
  expect Clock.monotonic() - start <= moment + 20ms
  expect Storage.files.all((key, _) => not key.1.ends_with(".part"))
  expect_rerun_finishes(1)
}

test "the cards are read at the same time" {
  for card in 0..4 {
    fill_card(card, 1)
    Storage.troubles.push(Trouble { device: :source(card), operation: :read, effect: :lag(1s) })
  }

  // Each card takes 22 reads.
  start = Clock.monotonic()
  expect verdicts(4) == List.filled(4, Verdict.safe_to_erase)
  expect Clock.monotonic() - start < 23s
}

test "one bad file keeps its card from being erased, and holds up nothing else" {
  for card in 0..2 { fill_card(card, 5) }
  Storage.troubles = [
    Trouble { device: :source(0), operation: :read, effect: stall, path: "1.JPG" },
  ]
  expect verdicts(2) == [Verdict.files_unsaved, :safe_to_erase]
  expect Storage.paths(:target(:first)).count(path => path.starts_with("originals/")) == 9
  expect Storage.paths(:target(:first)).size == 10 and is_on_both_drives(1)
}

test "however one file or folder fails, all that's outside it reaches both drives" {
  paths = ["A.JPG", "DCIM/100/B.JPG", "DCIM/100/C.JPG", "DCIM/101/D.JPG", "MISC/E.JPG"]
  for path in paths { Storage.put(0, path, path) }
  bad = each(paths[..] + ["DCIM", "DCIM/100", "DCIM/101", "MISC"])
  operation = if paths.has(bad) {
    each(Operation.look_up, :evict, :read)
  } else {
    each(Operation.look_up, :list)
  }

  effect = each(stall, Effect.error(:other), :error(:denied))
  Storage.troubles = [Trouble { device: :source(0), operation, effect, path: bad }]
  _ = verdicts(1)
  for path in paths.filter(path => not path.starts_with(bad)) {
    for drive in Target.all {
      expect Storage.contents(drive, copy_path_of(path, path)) == path.bytes
    }
  }
}

// Where a bad patch is met.
type Patch = listing | reading | one_drive | both_drives

test "a file is left untried only after enough stalls in a row, and the verdict then says so" (
  bad: BadFiles,
  patch: Patch,
) {
  max_stalls = each(1..=4)
  (devices, operation): (List<Device>, Operation) = match patch {
    :listing => ([:source(0)], :look_up)
    :reading => ([:source(0)], :read)
    :one_drive => ([:target(:second)], :look_up)
    :both_drives => ([:target(:first), :target(:second)], :look_up)
  }

  fill_card(0, bad.size)
  for n, is_bad in bad {
    for device in devices.filter(_ => is_bad) {
      Storage.troubles.push(Trouble { device, operation, effect: stall, path: "DCIM/{n}" })
    }
  }

  findings = offload_card(0, "trip", giving_up_after(max_stalls), _ => {})
  tried = model_tried(bad, max_stalls)
  for n, is_bad in bad {
    path = copy_path_of("DCIM/{n}.JPG", "picture {n} of card 0")
    for drive in Target.all {
      is_spared = patch is :one_drive and drive is :first
      expect (Storage.contents(drive, path) is not none)
        == (is_spared or (n < tried and not is_bad))
    }
  }

  in_a_row = if max_stalls == 1 { "1 stall" } else { "{max_stalls} stalls" }
  expected = devices.filter(_ => tried < bad.size).map(device => {
    "  gave up on {Storage.name(device)} after {in_a_row} in a row: raise --max-stalls to go on"
  })

  text = messages.conclusion(findings)
  expect text.ends_with(expected.join("\n")) and text.count("gave up") == expected.size
}

test "devices that are given up together are named in the order that their stalls were met" {
  fill_card(0, 3)
  (stuck, expected) = each(
    (Target.first, [Device.target(:first), :source(0)]),
    (:second, [:source(0), :target(:second)]),
  )

  // The card stalls only on its second reading, which it makes for the other drive.
  Storage.troubles = [
    Trouble { device: :target(stuck), operation: :look_up, effect: stall },
    Trouble { device: :source(0), operation: :evict, effect: stall, after: 1 },
  ]

  findings = offload_card(0, "trip", giving_up_after(1), _ => {})
  expect findings.stalls.given_up.map(given_up => given_up.device) == expected
}

test "with one more stall allowed, the pictures behind a bad patch reach both drives" {
  for n in 1..=20 { Storage.put(0, "IMG_{n.zero_pad(2)}.JPG", "picture {n}") }
  Storage.troubles = ["03", "04", "05"].map(path => Trouble {
    device: :source(0),
    operation: :evict,
    effect: stall,
    path,
  })

  expect offload_card(0, "trip", giving_up_after(4), _ => {}).stalls.given_up == []
  for drive in Target.all { expect Storage.paths(:target(drive)).size == 17 }
}

test "a card that's given up in its second listing, or in both, is named once" {
  fill_card(0, 4)
  Storage.troubles = [
    Trouble {
      device: :source(0),
      operation: :look_up,
      effect: stall,
      path: "JPG",
      after: each(0, 4),
    },
  ]

  expect offload_card(0, "trip", small_budget, _ => {}).stalls.given_up
    == [GivenUp { device: :source(0), stalls: 3 }]
}

test "the last look at the copies has the usual limits on stalls" (bad: BadFiles) {
  max_stalls = each(1..=4)
  fill_card(0, bad.size)
  for n, is_bad in bad {
    if not is_bad { continue }

    // Each name is looked up once before it's copied.
    Storage.troubles.push(Trouble {
      device: :target(:first),
      operation: :look_up,
      effect: stall,
      path: "DCIM/{n}",
      after: 1,
    })
  }

  findings = offload_card(0, "trip", giving_up_after(max_stalls), _ => {})
  tried = model_tried(bad, max_stalls)
  for n, is_bad in bad { expect findings.is_saved(n) == (n < tried and not is_bad) }
  expect (findings.verdict() is :safe_to_erase) == not bad.has(true)
  expect findings.stalls.given_up.map(given_up => given_up.device)
    == [Device.target(:first)].filter(_ => tried < bad.size)
}

test "the last look at the copies outlasts a stall, and reads none of them" {
  fill_card(0, 1)
  Storage.troubles = [
    Trouble { device: :target(:first), operation: :look_up, effect: stall, after: 1, times: 2 },
  ]
  expect verdicts(1) == [Verdict.safe_to_erase]
  expect not Storage.read.calls.any(call => call.args.path.starts_with("originals/"))
}

test "a dead drive is given up, and the other still gets everything" {
  fill_card(0, 20)
  Storage.troubles = [Trouble { device: :target(:first), operation: :write, effect: stall }]
  start = Clock.monotonic()
  expect verdicts(1) == [Verdict.files_unsaved]
  expect Clock.monotonic() - start < 100s
  expect Storage.paths(:target(:second)).size == 20
}

test "whichever call hangs for good, the run ends, and the card isn't safe" {
  fill_card(0, 1)
  Storage.files[(:target(:first), copy_path_of("DCIM/0.JPG", "picture 0 of card 0"))] =
    copy "edited".bytes
  (device, operation) = each(
    [Operation.list, :look_up, :evict, :read].map(operation => (Device.source(0), operation))
      + [
        Operation.look_up,
        :evict,
        :read,
        :create,
        :write,
        :flush,
        :rename,
        :prepare_aside,
        :set_aside,
        :sync,
      ].map(operation => (Device.target(:first), operation))
  )

  // A stall alone does the work and answers late, so the error is there to leave it undone. A drive
  // that hangs doesn't let go of its drafts either.
  for hung in [operation, :remove] {
    for effect in [stall, :error(:other)] {
      Storage.troubles.push(Trouble { device, operation: hung, effect })
    }
  }

  start = Clock.monotonic()
  expect verdicts(1) != [Verdict.safe_to_erase]

  // A round is three attempts of 10 s. The card is listed twice, and each listing gets a round.
  rounds = if device is :source(_) and operation is :list | :look_up { 2 } else { 1 }
  expect 30s * rounds <= Clock.monotonic() - start < 30s * rounds + 10s
}

test "a card or a drive that comes back is used again, and has its retries again" {
  fill_card(0, 9)
  devices: List<Device> = each([:source(0)], [:target(:first)], [:target(:first), :target(:second)])
  findings = offload_card(0, "trip", small_budget, so_far => {
    // It's away for five files, and then for a moment during the last.
    times = match so_far.outcomes.size {
      1..=5 => 1000
      8 => 1
      else => 0
    }

    Storage.troubles = devices.flat_map(device => [Operation.look_up, :evict].map(operation => {
      Trouble { device, operation, effect: :error(:missing), times }
    }))
  })

  for n in 0..9 { expect findings.is_saved(n) == (n is not 1..=5) }
}

test "a dead card is given up" {
  fill_card(0, 20)
  Storage.troubles = [Trouble { device: :source(0), operation: :read, effect: stall }]
  expect verdicts(1) == [Verdict.files_unsaved]
  expect Storage.read.calls.size == 3 * 3
}

test "a card that's empty, or can't all be seen at either look, isn't safe" {
  fill_card(1, 1)
  Storage.troubles = [
    Trouble {
      device: :source(1),
      operation: :list,
      effect: :error(:denied),
      after: each(0..4),
      times: 1,
    },
  ]

  expect verdicts(2) == [Verdict.no_files, :not_all_seen]
}

test "a card that gains or changes a file meanwhile isn't safe" {
  fill_card(0, 1)
  path = each("DCIM/0.JPG", "NEW.JPG")
  findings = offload_card(0, "trip", small_budget, _ => Storage.put(0, path, "late"))
  expect findings.verdict() == :card_changed
}

test "a card gets a record only if all its files were found and verified" {
  fill_card(0, 2)
  Storage.troubles = [
    each(
      Trouble { device: :source(0), operation: :look_up, effect: :error(:denied), path: "1.JPG" },
      Trouble {
        device: :target(:second),
        operation: :rename,
        effect: :error(:full),
        path: "DCIM/1",
      },
    ),
  ]

  expect not verdicts(2).has(:safe_to_erase)
  expect not Storage.files.any((key, _) => key.1.starts_with("records/"))
}

test "whichever call on its record fails or hangs for good, a card isn't safe" {
  fill_card(0, 1)
  device = Device.target(each(Target.all))
  (operation, after) = each((Operation.look_up, 0), (:rename, 0), (:sync, 0), (:look_up, 1))
  Storage.troubles = [
    Trouble { device, operation, effect: :error(:other), path: "records/", after },
  ]
  if each(true, false) {
    Storage.troubles.insert(0, Trouble { ..Storage.troubles[0], effect: stall })
  }

  expect verdicts(1) == [Verdict.record_unsaved]
  expect_rerun_finishes(1)
}

test "a record that's removed or cut short before the last look doesn't count" {
  fill_card(0, 1)
  key = (Device.target(each(Target.all)), model_files(0).keys()[1])
  is_removed = each(true, false)
  findings = offload_card(0, "trip", small_budget, so_far => {
    if so_far.recording is none { return }
    if is_removed { _ = Storage.files.swap_remove(key) } else { Storage.files[key] = [] }
  })

  expect messages.conclusion(findings).lines() == [
    "source0: DO NOT ERASE: its record isn't on both drives",
    "  a file on {Storage.name(key.0)} changed or went missing ({key.1})",
  ]
}

test "a card that lists a path twice isn't safe, since it couldn't be restored" {
  Storage.put(0, "A.JPG", "cat")
  for _ in 0..2 { Storage.list.answer_next(:ok(["A.JPG", "A.JPG"])) }
  expect verdicts(1) == [Verdict.record_unsaved]
}
