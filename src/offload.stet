// Offloads one card, a file at a time.
import system
import tasks
import ./absences { Absences }
import ./backups
import ./budget { Budget }
import ./listing { File }
import ./naming { Shoot }
import ./records { Record }
import ./stalls { Stalls }
import ./storage { Patience, Source, Storage, Target }
import ./transfer { Outcome }
import ./verdict { Findings, Recording }

// `on_file` gets the findings so far, after each file and after the record.
pub fn offload_card(card: Source, shoot: Shoot, budget: Budget, on_file: fn(Findings)) -> Findings {
  claim result.card == card

  // However large a file is, no read asks for more than a chunk of it.
  claim before Storage.read(_, _, _, size) { size <= budget.chunk_size }

  // Whatever file the card holds, it isn't called safe unless that file is on each drive.
  claim every file: File {
    if listing.is_on_card(card, file) and result.verdict() is :safe_to_erase {
      every drive: Target {
        any outcome in result.outcomes { verdict.is_backed_up(outcome, card, file, drive) }
      }
    }
  }

  // A card is safe only if each of its copies, and of its record's, was seen at its full size, and
  // those looks come after all the copying.
  claim if result.verdict() is :safe_to_erase { result.is_seen() }
  claim before transfer.transfer(_, _, _, _, _) { backups.Backup.look_again never called }
  claim before transfer.save_record(_, _) { backups.Backup.look_again never called }

  // Nor is it safe with a path that could be too long to restore.
  claim if result.verdict() is :safe_to_erase {
    every file in result.listing.files { system.raw_name_bytes(file.path).size <= 2000 }
  }

  // Its record is filed under this shoot.
  claim if result.recording is some(recording) { recording.record.shoot == shoot }

  // The second look is a new listing of this card, made once all the copying was over.
  claim if result.second_look is some(look) {
    last listing.list_card(card, _) returned look
      and after transfer.transfer returned _ { listing.list_card(card, _) called }
  }

  found = listing.list_card(card, budget.patience)
  var findings = Findings { card, listing: found, stalls: Stalls(budget.patience) }
  if found.is_cut_short { findings.stalls.give_up(:source(card)) }

  var absences = Absences()
  for file in found.files {
    if tasks.is_canceled() { return findings }
    drives = findings.stalls.live_targets()
    findings.add(transfer.transfer(card, file, drives, budget, edit absences))
    on_file(findings)
    if findings.stalls.is_dead(:source(card)) or findings.stalls.live_targets().is_empty() {
      return findings
    }
  }

  if found.gaps.is_empty() and findings.is_all_saved() {
    findings.recording = record_card(findings, shoot, budget)
    if findings.recording is not none { on_file(findings) }
  }

  take_last_looks(edit findings, budget.patience)

  // A file that was added or changed meanwhile would be erased with the rest.
  again = listing.list_card(card, budget.patience)
  if again.is_cut_short { findings.stalls.give_up(:source(card)) }
  findings.second_look = again
  findings
}

fn record_card(findings: Findings, shoot: Shoot, budget: Budget) -> Recording? {
  claim if result is some(recording) { recording.record.shoot == shoot }

  record = try Record.of(shoot, findings.entries())
  outcome = transfer.save_record(record, budget)
  Recording { record, outcome }
}

// Stops once the card can't be safe, since it then isn't worth more waiting on its drives.
fn take_last_looks(edit findings: Findings, patience: Patience) {
  claim findings.card == old findings.card and findings.listing == old findings.listing
  claim findings.recording?.record == (old findings.recording)?.record
  claim if findings.is_all_saved() and findings.is_recorded() { findings.is_seen() }

  if not findings.is_recorded() { return }
  look_for_copies(edit findings, patience)
  if findings.is_all_saved() and edit findings.recording is some(recording) {
    recording.outcome = recording.outcome.look_again(Target.all, patience)
  }
}

// A copy may have been removed or cut short since it was verified, and then no longer counts.
fn look_for_copies(edit findings: Findings, patience: Patience) {
  claim every outcome in findings.outcomes {
    every backup in outcome.backups { backup.is_seen() }
  }

  earlier = replace(edit findings.outcomes, [])
  for outcome in earlier {
    findings.add(outcome.look_again(findings.stalls.live_targets(), patience))
  }
}
