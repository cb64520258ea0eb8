import ./fake_storage { FakeStorage, patience, small_budget }
import ./storage { Storage }

with Storage = FakeStorage {}

// Copies A.JPG to just one drive. Its size and time are the same whatever it holds.
fn copy_to(drive: Drive, card: Card, contents: Str) -> Outcome {
  Storage.put(card, "A.JPG", contents)
  transfer.transfer(card, listing.list_card(card, patience).files[0], [drive], small_budget)
}

fn verdict_on(one: Outcome, other: Outcome) -> Verdict {
  seen = listing.list_card(0, patience)
  outcome = Outcome { backups: one.backups + other.backups }
  Report { card: 0, listing: seen, outcomes: [outcome], second_look: seen }.verdict()
}

test "two copies count only if they're on different drives, of one reading of this card" {
  first = copy_to(:first, 0, "cat")
  expect verdict_on(first, copy_to(:second, 0, "cat")) == :safe_to_erase
  expect verdict_on(first, copy_to(:first, 0, "cat")) == :files_unsaved
  expect verdict_on(first, copy_to(:second, 1, "cat")) == :files_unsaved
  expect verdict_on(first, copy_to(:second, 0, "cot")) == :files_unsaved
}
