import sha256
import ./absences { Absences }
import ./fake_storage { FakeStorage, patience, small_budget }
import ./storage { Storage }

with Storage = FakeStorage {}

// Copies A.JPG to just one drive. Its size and time are the same whatever it holds.
fn copy_to(drive: Target, card: Source, contents: Str) -> Outcome {
  Storage.put(card, "A.JPG", contents)
  file = listing.list_card(card, patience).files[0]
  var absences = Absences()
  transfer.transfer(card, file, [drive], small_budget, edit absences)
}

fn verdict_on(one: Outcome, other: Outcome) -> Verdict {
  seen = listing.list_card(0, patience)
  outcome = Outcome { backups: one.backups + other.backups }
  findings = Findings {
    card: 0,
    listing: seen,
    outcomes: [outcome],
    second_look: seen,
    stalls: Stalls(patience),
  }

  Findings { ..findings, recording: recording_of(findings.entries()) }.verdict()
}

fn recording_of(entries: List<Entry>) -> Recording {
  record = Record.of("trip", entries) else panic("it was refused")
  Recording { record, outcome: transfer.save_record(record, small_budget) }
}

test "two copies count only if they're on different drives, of one reading of this card" {
  first = copy_to(:first, 0, "cat")
  expect verdict_on(first, copy_to(:second, 0, "cat")) == :safe_to_erase
  expect verdict_on(first, copy_to(:first, 0, "cat")) == :files_unsaved
  expect verdict_on(first, copy_to(:second, 1, "cat")) == :files_unsaved
  expect verdict_on(first, copy_to(:second, 0, "cot")) == :files_unsaved
}

test "a record counts only if it's of just this card's files, and is itself on both drives" {
  outcome = Outcome { backups: Target.all.flat_map(drive => copy_to(drive, 0, "cat").backups) }
  seen = listing.list_card(0, patience)
  findings = Findings {
    card: 0,
    listing: seen,
    outcomes: [outcome],
    second_look: seen,
    stalls: Stalls(patience),
  }

  cat = Entry { path: "A.JPG", digest: sha256.sha256("cat") }
  right = recording_of([cat])
  expect Findings { ..findings, recording: right }.verdict() == :safe_to_erase

  other = recording_of([Entry { ..cat, path: "B.JPG" }])
  wrong: List<Recording?> = [
    none,
    other,
    recording_of([Entry { ..cat, digest: sha256.sha256("cot") }]),
    recording_of(right.record.entries + other.record.entries),
    Recording { ..right, outcome: other.outcome },
    Recording { ..right, outcome: Outcome { backups: [right.outcome.backups[each(0, 1)]] } },
  ]

  for recording in wrong {
    expect Findings { ..findings, recording }.verdict() == :record_unsaved
  }
}
