// Restores a shoot's cards one after another, since they all come from the same drives.
import tasks
import ./absences { Absences }
import ./archive
import ./backups { Restored }
import ./budget { Budget }
import ./naming { Shoot }
import ./records { Entry, Record }
import ./retries { Tried }
import ./stalls { Stalls }
import ./storage { Device, Patience, Problem, Source, restore_folder }
import ./transfer

// What came of a record or a file. `problems` has one for each drive that was passed over, and then
// any that ended the search. `retried` has those that a later attempt got past.
pub data Search<T: Owned> {
  found: T? = none,
  problems: List<Problem> = [],
  retried: List<Problem> = [],
}

// Whether the drives were asked for it, and none had a good one to give.
pub fn Search.is_lacking(self) -> Bool {
  @found is none
    and @problems.all(problem => passes_over(problem))
    and @problems.any(problem => problem.reason is not :given_up)
}

// `files` has one search for each of the record's entries, in order, as far as the run got.
pub data Rebuild {
  tag: Text,
  record: Search<Record>,
  files: List<Search<Restored>> = [],
  tally: Tally,
}

// How each device has done for one card so far: its stalls, and whether it has gone missing.
pub data Tally { stalls: Stalls, absences: Absences = Absences() }

spec fn Rebuild.has_own_record(self, shoot: Shoot) -> Bool {
  if @record.found is some(record) { archive.read_record(_, shoot, @tag, _) returned record }
}

// It goes by the evidence of each file, so work that was skipped can't make a card look restored.
pub fn Rebuild.is_restored(self) -> Bool {
  claim result
    == (@record.found is some(record) and every index, entry in record.entries {
      @files.get(index) is some(file)
        and file.found is some(restored)
        and restored.tag == @tag
        and restored.entry == entry
    })

  record = @record.found else return false
  for index, entry in record.entries {
    file = @files.get(index) else return false
    restored = file.found else return false
    if restored.tag != @tag or restored.entry != entry { return false }
  }

  true
}

// `on_file` gets a card's state after its record and each file, and `on_card` gets it at the end.
pub fn restore_cards(
  drives: Size,
  shoot: Shoot,
  tags: [Text],
  budget: Budget,
  on_file: fn(Rebuild),
  on_card: fn(Rebuild),
) -> List<Rebuild> {
  // Each card has a result, in its own place.
  claim result.size == tags.size
  claim every index, rebuild in result {
    rebuild.tag == tags[index] and restore_card returned rebuild
  }

  // What a card is judged by is a record that was read under its tag, in this shoot.
  claim every rebuild in result { rebuild.has_own_record(shoot) }

  // The records come first. After Ctrl-C, a card that wasn't reached would seem to have lost its.
  var begun = List<Rebuild>()
  for tag in tags {
    rebuild = begin(drives, shoot, tag, budget)
    on_file(rebuild)
    begun.push(rebuild)
  }

  var done = List<Rebuild>()
  for rebuild in take begun {
    restored = restore_card(rebuild, drives, budget, on_file)
    on_card(restored)
    done.push(restored)
  }

  done
}

fn begin(drives: Size, shoot: Shoot, tag: Str, budget: Budget) -> Rebuild {
  claim result.tag == tag
  claim result.has_own_record(shoot)

  var record = Search<Record> {}, tally = Tally { stalls: Stalls(budget.patience) }
  record.try_drives(drives, edit tally, budget.patience, source => {
    archive.read_record(source, shoot, tag, budget)
  })

  Rebuild { tag, record, tally }
}

fn restore_card(
  take rebuild: Rebuild,
  drives: Size,
  budget: Budget,
  on_file: fn(Rebuild),
) -> Rebuild {
  claim result.tag == old rebuild.tag and result.record == old rebuild.record

  // However large a file is, no read asks for more than a chunk of it.
  claim before storage.Storage.read(_, _, _, size) { size <= budget.chunk_size }

  record = rebuild.record.found else return rebuild
  for entry in copy record.entries {
    if tasks.is_canceled() or not rebuild.tally.stalls.may_ask(:target(restore_folder)) { break }

    file = restore_file(rebuild.tag, entry, drives, edit rebuild.tally, budget)
    rebuild.tally.count(:target(restore_folder), file.problems)
    rebuild.files.push(file)
    on_file(rebuild)
  }

  rebuild
}

fn restore_file(
  tag: Str,
  entry: Entry,
  drives: Size,
  edit tally: Tally,
  budget: Budget,
) -> Search<Restored> {
  var file = Search<Restored> {}
  file.attempt(
    edit tally.absences,
    budget.patience,
    () => backups.find_restored(tag, entry, budget),
  )
  if file.found is none and file.problems.is_empty() {
    file.try_drives(drives, edit tally, budget.patience, source => {
      transfer.restore(archive.read_copy(source, entry, budget), tag, entry, budget)
    })
  }

  file
}

// Tries each drive in turn, until one has what's wanted or the fault isn't a drive's.
fn Search.try_drives(
  edit self,
  drives: Size,
  edit tally: Tally,
  patience: Patience,
  fetch: fn(Source) -> T fails Problem,
) {
  for source in 0..drives {
    device = Device.source(source)
    if not tally.stalls.may_ask(device) {
      @problems.push(Problem { device, reason: :given_up })
      continue
    }

    @attempt(edit tally.absences, patience, () => fetch(source))
    tally.count(device, @problems)
    if @found is not none or not @problems.all(problem => passes_over(problem)) { return }
  }
}

// Whether the problem tells against a drive that's restored from, so that the next may do better.
pub fn passes_over(problem: Problem) -> Bool {
  problem.device is :source(_) and problem.reason is not :interrupted
}

fn Search.attempt(
  edit self,
  edit absences: Absences,
  patience: Patience,
  fetch: fn() -> T? fails Problem,
) {
  tried = retries.retry(patience, edit absences, _ => {
    found = fetch() catch problem { return Tried<T?> { got: none, problems: [problem] } }
    Tried { got: found }
  })

  @found = tried.got
  @problems.extend(tried.problems)

  // A drive that's passed over is named for that, and its retries say nothing about the next one.
  if tried.problems.is_empty() { @retried.extend(tried.retried) }
}

// `problems` are those of one file that was asked of the device.
fn Tally.count(edit self, device: Device, problems: [Problem]) {
  @stalls.count([device], problems)
  @absences.note_answer(device, problems)
}
