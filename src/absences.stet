// Keeps a folder that has gone, as when a card is pulled, from costing each file its own retries.
// Every file is still tried, so each is named in the verdict, and a folder that comes back is used.
import backoff { Backoff }
import ./storage { Device, Target, Patience, Problem }

// The devices on which one card has found something missing since they last worked for it, and how
// many times it has waited for each.
pub type Absences { waits: Map<Device, Size> }

// The first four waits of a retry take under 4 s together.
const max_waits = 4

pub fn Absences.new() -> Absences { Absences { waits: Map() } }

pub fn Absences.forget(edit self, device: Device) { _ = @waits.swap_remove(device) }

// Waits for another attempt after these problems, or returns false if there isn't to be one.
pub fn Absences.wait_to_retry(
  edit self,
  problems: [Problem],
  edit retries: Backoff,
  patience: Patience,
) -> Bool {
  loop {
    var passing = List<Problem>()
    for problem in problems {
      if problem.is_missing() and @waits.get_or_insert(problem.device, 0) >= max_waits { continue }
      if problem.reason.may_pass() { passing.push(problem) }
    }

    if passing.is_empty() or not retries.wait() { return false }
    missing = passing.filter(problem => problem.is_missing())
    for problem in missing { @waits.get_or_insert(problem.device, 0) += 1 }

    // An attempt may read a whole movie, so none is made for a device that's still gone.
    if missing != passing or missing.any(problem => absence(problem.device, patience) is none) {
      return true
    }
  }
}

// Returns each target's problem if they're all still gone, so that no file is read in vain.
pub fn Absences.of_all(self, targets: [Target], patience: Patience) -> List<Problem>? {
  if not targets.all(target => @waits.has(:target(target))) { return none }

  var problems = List<Problem>()
  for target in targets { problems.push(try absence(:target(target), patience)) }
  problems
}

// Returns none unless the device's own folder has gone.
fn absence(device: Device, patience: Patience) -> Problem? {
  _ = storage.look_up(device, "", patience) catch problem {
    return if problem.is_missing() { problem } else { none }
  }

  none
}
