// Copies one file from a card to the drives, or writes a card's record or the run's report to them.
// Restoring copies a file from a drive in the same way.
//
// The card is read twice. The first reading gives the checksum, and so the name, which is all that
// a rerun needs. The second feeds the drives that lack the file, and shows up a card that corrupts
// what it returns.
import sha256 { Sha256 }
import tasks
import ./absences { Absences }
import ./backups { Backup, Draft, Moves, Restored, Subject }
import ./budget { Budget }
import ./checksums { Checksum, SourceFile }
import ./listing { File }
import ./records { Entry, Record }
import ./retries { Tried }
import ./storage { Patience, Problem, Source, Target, restore_folder }

// What came of saving something on the drives. `retried` has the problems of earlier attempts.
pub data Outcome {
  backups: List<Backup> = [],
  problems: List<Problem> = [],
  retried: List<Problem> = [],
}

// How far one target has got with the file. One that fails doesn't stop the other.
type Stage = drafting(Draft) | verified(Backup) | failed(Problem)

// How one attempt ended on one drive. It's unsynced if it has its name, but Ctrl-C cut off the
// sync.
pub type Ending = verified(Backup) | unsynced(Target) | failed(Problem)

// Each attempt covers all of `drives`, so the outcome's backups are of one and the same checksum.
pub fn transfer(
  card: Source,
  file: File,
  drives: [Target],
  budget: Budget,
  edit absences: Absences,
) -> Outcome {
  if absences.of_all(drives, budget.patience) is some(problems) { return Outcome { problems } }

  outcome = retrying(budget.patience, edit absences, () => {
    original = checksums.read_source_file(card, file, budget) catch problem {
      return [:failed(problem)]
    }

    save(:original(original), drives, budget)
  })

  absences.note_copies(card, outcome.backups.map(backup => backup.drive))
  outcome
}

pub fn save_record(record: Record, budget: Budget) -> Outcome {
  var absences = Absences()
  retrying(budget.patience, edit absences, () => save(:record(record), Target.all, budget))
}

fn retrying(patience: Patience, edit absences: Absences, attempt: fn() -> List<Ending>) -> Outcome {
  Tried { got, problems, retried } = retries.retry(patience, edit absences, earlier => {
    outcome = Outcome.of(attempt(), earlier)
    Tried { got: outcome.backups, problems: outcome.problems }
  })

  Outcome { backups: got, problems, retried }
}

// Makes one attempt to restore a file from `stored`, which is its copy on a drive.
pub fn restore(stored: SourceFile, tag: Str, entry: Entry, budget: Budget) -> Restored {
  draft = Draft(restore_folder)
  {
    draft.create(budget)
    var stages: List<Stage> = [:drafting(draft)]
    stream(stored, edit stages, budget)
    if stages[0] is :failed(problem) { fail problem }
    draft.restore(tag, entry, budget)
  } catch problem {
    draft.discard()
    fail problem
  }
}

// What counts of one attempt, given the problems of the `earlier` ones.
pub fn Outcome.of(take endings: List<Ending>, earlier: [Problem]) -> Outcome {
  var outcome = Outcome {}
  for ending in take endings {
    match take ending {
      :verified(backup) => outcome.backups.push(backup)
      :unsynced(drive) =>
        outcome.problems.push(Problem { device: :target(drive), reason: :interrupted })
      :failed(problem) => outcome.problems.push_unique(problem)
    }
  }

  // A copy that an earlier attempt couldn't read may read well now, while the call to set it aside
  // still hangs. It could go at any moment, so only one that has taken its place counts.
  for problem in earlier.filter(problem => problem.reason is :move_stalled) {
    found = outcome.backups.find_where(
      backup => problem.device == :target(backup.drive) and not backup.is_new
    )
    if found is some(index) {
      _ = outcome.backups.remove(index)
      outcome.problems.push_unique(problem)
    }
  }

  outcome
}

// Keeps just the backups whose copies are still seen on one of `drives`.
pub fn Outcome.look_again(self, drives: [Target], patience: Patience) -> Outcome {
  claim every backup in result.backups { backup.is_seen() }

  var outcome = Outcome { ..copy self, backups: [] }
  for backup in @backups {
    if not drives.has(backup.drive) { continue }
    backup.look_again(patience) catch problem {
      outcome.problems.push(problem)
      continue
    }

    outcome.backups.push(backup)
  }

  outcome
}

// Makes one attempt, on each of the drives. Outside this module, only a report is saved with it.
pub fn save(
  subject: Subject,
  drives: [Target],
  budget: Budget,
  moves: Moves = Moves {},
) -> List<Ending> {
  var stages = tasks.map(drives, drive => begin(drive, subject, budget))
  match subject {
    :original(original) => stream(original, edit stages, budget) catch problem {
      stages = tasks.map(stages, stage => {
        if stage is :drafting(draft) { abandon(draft, problem) } else { stage }
      })
    }
    :record(record) => write_text(record.text(), edit stages, budget)
    :report(report) => write_text(report.text, edit stages, budget)
  }

  tasks.map(stages, stage => finish(stage, subject, budget, moves))
}

fn begin(drive: Target, subject: Subject, budget: Budget) -> Stage {
  found = backups.find(drive, subject, budget) catch problem { return :failed(problem) }
  if found is :verified(backup) { return :verified(backup) }

  draft = Draft(drive)
  draft.create(budget) catch problem { return abandon(draft, problem) }
  :drafting(draft)
}

// Reads the next chunk while the targets write this one, and goes on only when all are done. That
// is what fixes the memory, and makes reading wait for a slow target. Fails if the source does.
fn stream(from: SourceFile, edit stages: List<Stage>, budget: Budget) {
  if not has_draft(stages) { return }

  storage.evict(:source(from.source), from.file.path, budget.patience)
  var hash = Sha256.new(), chunk = read_chunk(from, 0, budget)
  while not chunk.is_empty() {
    at = hash.size()
    hash = checksums.extended(hash, chunk, :source(from.source))

    // A failure here would cancel the writes, and blame the targets. So it waits for them.
    var next = List<u8>(), failure: Problem? = none
    (_, written) = tasks.all(
      () => {
        next = read_chunk(from, hash.size(), budget) catch problem {
          failure = problem
          []
        }
      },
      () => tasks.map(stages, stage => write(stage, at, chunk, budget)),
    )

    stages = written
    if failure is some(problem) { fail problem }
    if not has_draft(stages) { return }
    chunk = take next
  }

  if Checksum.of(hash) != from.checksum {
    fail Problem { device: :source(from.source), reason: :reads_differ }
  }
}

fn write_text(text: [u8], edit stages: List<Stage>, budget: Budget) {
  for at in 0..text.size by budget.chunk_size {
    chunk = text[at..].first_items(budget.chunk_size)
    stages = tasks.map(stages, stage => write(stage, at, chunk, budget))
  }
}

fn has_draft(stages: [Stage]) -> Bool { stages.any(stage => stage is :drafting(_)) }

fn read_chunk(from: SourceFile, at: Size, budget: Budget) -> List<u8> {
  storage.read(:source(from.source), from.file.path, at, budget.chunk_size, budget)
}

fn write(stage: Stage, at: Size, chunk: [u8], budget: Budget) -> Stage {
  :drafting(draft) = stage else return stage
  draft.write(at, chunk, budget) catch problem { return abandon(draft, problem) }
  stage
}

fn finish(stage: Stage, subject: Subject, budget: Budget, moves: Moves) -> Ending {
  match stage {
    :drafting(draft) => {
      finished = draft.finish(subject, budget, moves) catch problem {
        draft.discard()
        return :failed(problem)
      }

      if finished is some(backup) { :verified(backup) } else { :unsynced(draft.target) }
    }
    :verified(backup) => :verified(backup)
    :failed(problem) => :failed(problem)
  }
}

fn abandon(draft: Draft, problem: Problem) -> Stage {
  draft.discard()
  :failed(problem)
}
