// One file's copy on one drive, or in the folder that it's restored into. It's written as a draft,
// and gets its real name only once it has been read back and matched.
import ./budget { Budget }
import ./checksums { Checksum, SourceFile, read_checksum }
import ./naming
import ./records { Entry, Record }
import ./reports { Report }
import ./storage { Damage, Patience, Problem, Target, restore_folder }

// What a copy is of. A card's record and the run's report are kept in the way that files are.
pub type Subject = original(SourceFile) | record(Record) | report(Report)

pub fn Subject.path(self) -> Text {
  match self {
    :original(original) => original.copy_path()
    :record(record) => record.path()
    :report(report) => report.path
  }
}

pub fn Subject.checksum(self) -> Checksum {
  match self {
    :original(original) => original.checksum
    :record(record) => record.checksum
    :report(report) => report.checksum
  }
}

fn Subject.size(self) -> Int {
  match self {
    :original(original) => original.file.size
    :record(record) => record.checksum.size
    :report(report) => report.checksum.size
  }
}

// Evidence that a drive holds a durable copy that was read back in this run. Only this module can
// make one. It's new if it was a draft, and wasn't found under its name.
pub type Backup {
  pub readonly drive: Target,
  pub readonly subject: Subject,
  pub readonly is_new: Bool,
}

// What has a copy's name on a drive. A link is a mismatch, and a folder is no file.
pub type Found = verified(Backup) | damaged(Damage) | no_file

pub type Draft { pub readonly target: Target, path: Text }
  claim naming.is_draft(@path)

// How a draft takes its name. The defaults are for a copy or a record.
// - `mismatch`: what the user is told of a file with other contents that's set aside.
// - `outlast_ctrl_c`: whether moves that have begun go on for the few seconds that a cleanup gets.
pub data Moves { mismatch: Damage = :mismatch, outlast_ctrl_c: Bool = false }

// A drive that has just stalled isn't worth a long wait, since the next run removes drafts too.
const discard_timeout = 2s

// Checks the copy that an earlier run, or another card, may have left. Its name isn't trusted.
pub fn find(drive: Target, subject: Subject, budget: Budget) -> Found {
  // A copy counts only if it was synced, read back from this drive and matched.
  claim if succeeds and result is :verified(backup) {
    backup.drive == drive
      and backup.subject == subject
      and storage.sync(drive, subject.path(), _) returned _
      and any read_checksum(device, path, _) returned checksum {
        device == :target(drive) and path == subject.path() and checksum == subject.checksum()
      }
  }

  // What isn't synced can't be dropped from memory, and so wouldn't be read from the drive.
  claim before read_checksum(_, path, _) { storage.sync(drive, path, _) returned _ }

  // A mismatch is a link or the like, or a file that was read and had another checksum.
  claim if succeeds and result is :damaged(damage) and damage is not :unreadable {
    storage.look_up(:target(drive), subject.path(), _) returned some(:special)
      or any read_checksum(device, path, _) returned checksum {
        device == :target(drive) and path == subject.path() and checksum != subject.checksum()
      }
  }

  // A copy is unreadable only if reading it ended in an error, and not if it timed out.
  claim if succeeds and result is :damaged(:unreadable) {
    read_checksum(:target(drive), subject.path(), _) failed Problem {
      reason: :unreadable(:error(_)),
      ..,
    }
      or storage.read(:target(drive), subject.path(), _, _, _) failed Problem {
        reason: :unreadable(:error(_)),
        ..,
      }
  }

  path = subject.path()
  match storage.look_up(:target(drive), path, budget.patience) {
    none | some(:folder) => return :no_file
    some(:special) => return :damaged(:mismatch)
    some(:file(_, _)) => {}
  }

  checksum = sync_and_read(drive, path, budget) catch problem {
    if problem.is_read_error() { return :damaged(:unreadable) }
    fail problem
  }

  if checksum != subject.checksum() { return :damaged(:mismatch) }
  :verified(Backup { drive, subject, is_new: false })
}

// Whoever named the file may have been killed before the name was synced.
fn sync_and_read(target: Target, path: Str, budget: Budget) -> Checksum {
  storage.sync(target, path, budget.patience.timeout) catch problem {
    // A file that won't open can't be synced either, and a read tells whether that's why.
    if problem.reason is :unwritable(:error(_)) {
      _ = storage.read(:target(target), path, 0, 1, budget)
    }

    fail problem
  }

  read_checksum(:target(target), path, budget)
}

pub spec fn Backup.is_seen(self) -> Bool { Backup.look_again(self, _) returned _ }

// Fails unless the copy is still a regular file of its size. It isn't read again.
pub fn Backup.look_again(self, patience: Patience) {
  claim if succeeds {
    any storage.look_up(looked_on, path, _) returned some(:file(size, _)) {
      looked_on == :target(@drive) and path == @subject.path() and size == @subject.size()
    }
  }

  device = storage.Device.target(@drive)
  entry = storage.look_up(device, @subject.path(), patience) catch problem {
    // A link has taken the place of a folder above it.
    if problem.reason is not :unreadable(:error(:link)) { fail problem }
    none
  }

  if not (entry is some(:file(size, _)) and size == @subject.size()) {
    fail Problem { device, reason: :changed }
  }
}

// No name is used twice, so a write that timed out can't land in a later draft.
pub fn Draft.new(target: Target) -> Draft {
  Draft { target, path: naming.draft_path(Random.bytes(16)) }
}

pub fn Draft.create(self, budget: Budget) {
  storage.create(@target, @path, budget.patience.timeout)
}

pub fn Draft.write(self, at: Size, chunk: [u8], budget: Budget) {
  storage.write(@target, @path, at, chunk, budget)
}

// Gives the draft its name. Returns none if Ctrl-C then cut off the sync, so that it's no backup
// yet.
pub fn Draft.finish(self, subject: Subject, budget: Budget, moves: Moves = Moves {}) -> Backup? {
  // No file gets a copy's name until it has been read back from its drive and matched.
  claim before storage.rename(drive, from, to, _) {
    drive == @target
      and to == subject.path()
      and any read_checksum(device, path, _) returned checksum {
        device == :target(drive) and path == from and checksum == subject.checksum()
      }
  }

  // A file is set aside only if it has just been found damaged, and the draft is fit to take its
  // place.
  claim before storage.set_aside(drive, path, damage, _) {
    path == subject.path()
      and last find(drive, subject, _) returned :damaged(found)
      and damage == (if found is :mismatch { moves.mismatch } else { found })
      and read_checksum(:target(drive), @path, _) returned subject.checksum()
      and storage.prepare_aside(drive, path, _) returned _
  }

  // The sync comes after the rename, so it covers the new name.
  claim if succeeds and result is not none {
    after storage.rename(drive, _, to, _) returned _ { storage.sync(drive, to, _) returned _ }
  }

  // It counts only once it has that name for good, or such a copy was found there.
  claim if succeeds and result is some(backup) {
    backup.drive == @target
      and backup.subject == subject
      and storage.sync(@target, subject.path(), _) returned _
      and (storage.rename returned _ or find(@target, subject, _) returned :verified(_))
  }

  claim if succeeds and result is none { storage.rename returned _ }

  if read_checksum(:target(@target), @path, budget) != subject.checksum() {
    fail Problem { device: :target(@target), reason: :corrupt_copy }
  }

  timeout = budget.patience.timeout
  @take_name(subject, none, moves, timeout) catch problem {
    if problem.reason is not :unwritable(:error(:exists)) { fail problem }

    damage: Damage? = match find(@target, subject, budget) {
      // Another card may have held the same picture, and finished first.
      :verified(backup) => {
        @discard()
        return backup
      }
      // What's there may be a damaged copy, but it may also be one that the user has edited.
      :damaged(found) => if found is :mismatch { moves.mismatch } else { found }
      // A folder stays, since it may hold the copies of a card that has been erased.
      :no_file => none
    }

    @take_name(subject, damage, moves, timeout)
  }
}

// With `damage`, what has the name is set aside first.
inline fn Draft.take_name(
  self,
  subject: Subject,
  damage: Damage?,
  moves: Moves,
  timeout: Duration,
) -> Backup? {
  path = subject.path()
  if damage is not none { storage.prepare_aside(@target, path, timeout) }

  moves.make(() => {
    if damage is some(why) { storage.set_aside(@target, path, why, timeout) }
    storage.rename(@target, @path, path, timeout)
    storage.sync(@target, path, timeout) catch Problem { reason: :interrupted, .. } { return none }
    Backup { drive: @target, subject, is_new: true }
  })
}

inline fn Moves.make(self, steps: fn() -> Backup? fails Problem) -> Backup? {
  if @outlast_ctrl_c { as_cleanup(steps) } else { steps() }
}

// Evidence that a recorded file is durably in the folder, and was read back from there in this run.
// Only this module can make one.
pub type Restored { pub readonly tag: Text, pub readonly entry: Entry }

const in_the_way = Problem { device: :target(restore_folder), reason: :in_the_way }

pub spec fn was_matched(path: Str, entry: Entry) -> Bool {
  any read_checksum(device, read_path, _) returned checksum {
    device == :target(restore_folder) and read_path == path and checksum.digest == entry.digest
  }
}

// Checks what the folder already has under this file's name. Returns none if that's nothing.
pub fn find_restored(tag: Str, entry: Entry, budget: Budget) -> Restored? {
  // It counts only if it was synced, read back from the folder and matched.
  claim if succeeds and result is some(restored) {
    restored.tag == tag
      and restored.entry == entry
      and storage.sync(restore_folder, naming.restored_path(tag, entry.path), _) returned _
      and was_matched(naming.restored_path(tag, entry.path), entry)
  }

  claim before read_checksum(_, path, _) { storage.sync(restore_folder, path, _) returned _ }

  path = naming.restored_path(tag, entry.path)
  found = storage.look_up(:target(restore_folder), path, budget.patience) catch problem {
    fail if problem.is_blocked() { in_the_way } else { problem }
  }

  if found is none { return none }
  if found is not some(:file(_, _)) { fail in_the_way }
  if sync_and_read(restore_folder, path, budget).digest != entry.digest { fail in_the_way }
  Restored { tag, entry }
}

// Unlike `finish`, this makes way for nothing, since whatever has the name is the user's.
pub fn Draft.restore(self, tag: Str, entry: Entry, budget: Budget) -> Restored {
  // No file gets its name until it has been read back from the folder and matched.
  claim before storage.rename(target, from, to, _) {
    target == restore_folder
      and to == naming.restored_path(tag, entry.path)
      and was_matched(from, entry)
  }

  claim if succeeds {
    after storage.rename(target, _, to, _) returned _ { storage.sync(target, to, _) returned _ }
  }

  // It counts only once it has that name for good, or such a file was found there.
  claim if succeeds {
    result.tag == tag
      and result.entry == entry
      and (storage.rename returned _ or find_restored(tag, entry, _) returned some(_))
  }

  if read_checksum(:target(restore_folder), @path, budget).digest != entry.digest {
    fail Problem { device: :target(restore_folder), reason: :corrupt_copy }
  }

  path = naming.restored_path(tag, entry.path)
  storage.rename(restore_folder, @path, path, budget.patience.timeout) catch problem {
    if problem.is_blocked() { fail in_the_way }
    if problem.reason is not :unwritable(:error(:exists)) { fail problem }

    // An earlier attempt may have named it after all.
    restored = find_restored(tag, entry, budget) else fail problem
    @discard()
    return restored
  }

  storage.sync(restore_folder, path, budget.patience.timeout)
  Restored { tag, entry }
}

// Frees the draft's space, even after Ctrl-C. A draft that stays does no other harm.
pub fn Draft.discard(self) {
  as_cleanup(() => storage.remove(@target, @path, discard_timeout)) catch _ {}
}
