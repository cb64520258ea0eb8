// Decides whether a card may be erased. It goes by the evidence of backups, and not by the absence
// of errors, so work that was skipped or cut short can't make a card look safe.
import ./listing { File, Listing }
import ./storage { Card, Drive }
import ./transfer { Outcome }

// - `outcomes`: one for each listed file, in order, as far as the run got.
// - `second_look`: the card's listing after the copying, if it got that far.
pub data Report { card: Card, listing: Listing, outcomes: List<Outcome>, second_look: Listing? }

pub type Verdict = safe_to_erase | files_unsaved | not_all_seen | card_changed | no_files

pub fn Report.verdict(self) -> Verdict {
  if not @listing.gaps.is_empty() { return :not_all_seen }
  if @listing.files.is_empty() { return :no_files }
  for index in 0..@listing.files.size {
    if not @is_saved(index) { return :files_unsaved }
  }

  second_look = @second_look else return :not_all_seen
  if not second_look.gaps.is_empty() { return :not_all_seen }
  if second_look.files != @listing.files { return :card_changed }
  :safe_to_erase
}

// Whether the listing's file at `index` is on both drives.
pub fn Report.is_saved(self, index: Size) -> Bool {
  require index < @listing.files.size

  outcome = @outcomes.get(index) else return false
  file = @listing.files[index]
  has_backup(outcome, @card, file, :first) and has_backup(outcome, @card, file, :second)
}

fn has_backup(outcome: Outcome, card: Card, file: File, drive: Drive) -> Bool {
  outcome.backups.any(backup => {
    backup.drive == drive and backup.original.card == card and backup.original.file == file
  })
}
