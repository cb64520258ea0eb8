// Decides whether a card may be erased. It goes by the evidence of backups, and not by the absence
// of errors, so work that was skipped or cut short can't make a card look safe.
import ./listing { File, Listing }
import ./records { Entry, Record }
import ./stalls { Stalls }
import ./storage { Device, Source, Target }
import ./transfer { Outcome }

// What one card's work has found so far.
// - `outcomes`: one for each listed file, in order, as far as the run got.
// - `recording`: what became of its record, if all its files were found and verified.
// - `second_look`: the card's listing after the copying, if it got that far.
pub data Findings {
  card: Source,
  listing: Listing,
  outcomes: List<Outcome> = [],
  recording: Recording? = none,
  second_look: Listing? = none,
  stalls: Stalls,
}

pub data Recording { record: Record, outcome: Outcome }

// Adds what came of the next file, and acts on its stalls.
pub fn Findings.add(edit self, take outcome: Outcome) {
  claim identical(self, Findings { ..old self, outcomes: @outcomes, stalls: @stalls })
  claim @outcomes == old @outcomes + [old outcome]

  drives = @stalls.live_targets().map(drive => Device.target(drive))
  @stalls.count(drives + [:source(@card)], outcome.problems)
  @outcomes.push(outcome)
  if @outcomes.size < @listing.files.size { @stalls.give_up_the_dead() }
}

pub type Verdict =
  | safe_to_erase
  | files_unsaved
  | record_unsaved
  | not_all_seen
  | card_changed
  | no_files

pub spec fn is_backed_up(outcome: Outcome, card: Source, file: File, drive: Target) -> Bool {
  any backup in outcome.backups {
    backup.drive == drive
      and backup.subject is :original(original)
      and original.source == card
      and original.file == file
  }
}

// Two copies that matched different readings of a file can't both be right.
spec fn has_one_checksum(outcome: Outcome) -> Bool {
  every one in outcome.backups {
    every other in outcome.backups { one.subject.checksum() == other.subject.checksum() }
  }
}

// The record lists just the card's files, each with its copies' checksum, and is on each drive.
spec fn Findings.has_true_record(self) -> Bool {
  opaque
  @recording is some(recording)
    and recording.record.entries.size == @listing.files.size
    and (every index, file in @listing.files {
      @outcomes.get(index) is some(outcome)
        and outcome.backups.first() is some(backup)
        and recording.record.entries.has(Entry {
          path: file.path,
          digest: backup.subject.checksum().digest,
        })
    })
    and every drive: Target {
      any backup in recording.outcome.backups {
        backup.drive == drive and backup.subject is :record(saved) and saved == recording.record
      }
    }
}

// Whether a look found each of its copies, and its record, as a regular file of the right size.
pub spec fn Findings.is_seen(self) -> Bool {
  (every outcome in @outcomes {
    every backup in outcome.backups { backup.is_seen() }
  })
    and if @recording is some(recording) {
      every backup in recording.outcome.backups { backup.is_seen() }
    }
}

pub fn Findings.verdict(self) -> Verdict {
  // Erasing a safe card loses nothing: each file that was last seen on it is on each drive, and no
  // part of it went unseen.
  claim if result is :safe_to_erase {
    @second_look is some(card_now) and card_now.gaps.is_empty() and every file in card_now.files {
      every drive: Target {
        any outcome in @outcomes { is_backed_up(outcome, @card, file, drive) }
      }
    }
  }

  // A card is safe exactly when it has files, all were seen, saved and recorded, and none has
  // changed.
  claim (result is :safe_to_erase)
    == (@listing.gaps.is_empty()
      and not @listing.files.is_empty()
      and @second_look == some(@listing)
      and @has_true_record()
      and @outcomes.size >= @listing.files.size
      and every index in 0..@listing.files.size {
        is_backed_up(@outcomes[index], @card, @listing.files[index], :first)
          and is_backed_up(@outcomes[index], @card, @listing.files[index], :second)
          and has_one_checksum(@outcomes[index])
      })

  if not @listing.gaps.is_empty() { return :not_all_seen }
  if @listing.files.is_empty() { return :no_files }
  if not @is_all_saved() { return :files_unsaved }
  if not @is_recorded() { return :record_unsaved }

  second_look = @second_look else return :not_all_seen
  if not second_look.gaps.is_empty() { return :not_all_seen }
  if second_look != @listing { return :card_changed }
  :safe_to_erase
}

pub fn Findings.is_all_saved(self) -> Bool {
  for index in 0..@listing.files.size {
    if not @is_saved(index) { return false }
  }

  true
}

// Whether the listing's file at `index` is on both drives.
pub fn Findings.is_saved(self, index: Size) -> Bool {
  require index < @listing.files.size

  outcome = @outcomes.get(index) else return false
  file = @listing.files[index]
  has_backup(outcome, @card, file, :first)
    and has_backup(outcome, @card, file, :second)
    and outcome.backups.all(
      backup => backup.subject.checksum() == outcome.backups[0].subject.checksum()
    )
}

// The path and checksum of each file that has a copy.
pub fn Findings.entries(self) -> List<Entry> {
  var entries = List<Entry>()
  for index, file in @listing.files {
    if @outcomes.get(index) is some(outcome) and outcome.backups.first() is some(backup) {
      entries.push(Entry { path: file.path, digest: backup.subject.checksum().digest })
    }
  }

  entries
}

// Whether a record of just these files is on both drives.
pub fn Findings.is_recorded(self) -> Bool {
  claim result == @has_true_record()

  recording = @recording else return false
  if recording.record.entries.size != @listing.files.size { return false }

  recorded = Set.of(recording.record.entries)
  for index, file in @listing.files {
    outcome = @outcomes.get(index) else return false
    backup = outcome.backups.first() else return false
    digest = backup.subject.checksum().digest
    if not recorded.has(Entry { path: file.path, digest }) { return false }
  }

  recording.is_on(:first) and recording.is_on(:second)
}

fn Recording.is_on(self, drive: Target) -> Bool {
  @outcome.backups.any(backup => {
    backup.drive == drive and backup.subject is :record(saved) and saved == @record
  })
}

fn has_backup(outcome: Outcome, card: Source, file: File, drive: Target) -> Bool {
  outcome.backups.any(backup => {
    backup.drive == drive
      and backup.subject is :original(original)
      and original.source == card
      and original.file == file
  })
}
