// Keeps a folder that has gone, as when a card is pulled, from costing each file its own retries.
// Every file is still tried, so each is named in the verdict, and a folder that comes back is used.
import backoff { Backoff }
import ./storage { Device, Patience, Problem, Source, Target }

// The devices on which one card has found something missing since they last worked for it, and how
// many times it has waited for each.
pub type Absences { waits: Map<Device, Size> }

// The first four waits of a retry take under 4 s together.
const max_waits = 4

pub fn Absences.new() -> Absences { Absences { waits: Map() } }

// A device that works again gets its waits back, but the two jobs can't tell that in the same way.
//
// Offloading asks the card and the drives together, and one's failure can leave another untried. So
// it goes by the drives that got a verified copy, which shows that the card worked too.
pub fn Absences.note_copies(edit self, card: Source, drives: [Target]) {
  for drive in drives {
    @forget(:source(card))
    @forget(:target(drive))
  }
}

// Restoring knows that it has asked this device for a file, so it's enough that it isn't blamed.
pub fn Absences.note_answer(edit self, device: Device, problems: [Problem]) {
  if problems.all(problem => problem.device != device) { @forget(device) }
}

fn Absences.forget(edit self, device: Device) { _ = @waits.swap_remove(device) }

// Waits for another attempt after these problems, or returns false if there isn't to be one.
pub fn Absences.wait_to_retry(
  edit self,
  problems: [Problem],
  edit retries: Backoff,
  patience: Patience,
) -> Bool {
  loop {
    var passing = List<Problem>()
    for problem in problems {
      if problem.is_missing() and @waits.get_or_insert(problem.device, 0) >= max_waits { continue }
      if problem.reason.may_pass() { passing.push(problem) }
    }

    if passing.is_empty() or not retries.wait() { return false }
    missing = passing.filter(problem => problem.is_missing())
    for problem in missing { @waits.get_or_insert(problem.device, 0) += 1 }

    // An attempt may read a whole movie, so none is made for a device that's still gone.
    if missing != passing or missing.any(problem => absence(problem.device, patience) is none) {
      return true
    }
  }
}

// Returns each target's problem if they're all still gone, so that no file is read in vain.
pub fn Absences.of_all(self, targets: [Target], patience: Patience) -> List<Problem>? {
  if not targets.all(target => @waits.has(:target(target))) { return none }

  var problems = List<Problem>()
  for target in targets { problems.push(try absence(:target(target), patience)) }
  problems
}

// Returns none unless the device's own folder has gone.
fn absence(device: Device, patience: Patience) -> Problem? {
  _ = storage.look_up(device, "", patience) catch problem {
    return if problem.is_missing() { problem } else { none }
  }

  none
}
