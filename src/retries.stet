// Tries a whole file again from its start, in both jobs.
//
// storage.stet has the only other loop of retries. It repeats a single read, so that a long file
// goes on from where it stalled. A write that has timed out may still land, so it can't do that.
import ./absences { Absences }
import ./storage { Patience, Problem }

// What the last attempt got, and what went wrong with it. `retried` has the problems of the earlier
// ones, which may be the first sign of a failing device.
pub data Tried<T> { got: T, problems: List<Problem> = [], retried: List<Problem> = [] }

// Makes attempts for as long as their problems may pass. Each is told those of the ones before it.
pub fn retry<T: Owned>(
  patience: Patience,
  edit absences: Absences,
  attempt: fn([Problem]) -> Tried<T>,
) -> Tried<T> {
  var delays = patience.retries(), retried = List<Problem>()
  loop {
    Tried { got, problems, .. } = attempt(retried)
    if not absences.wait_to_retry(problems, edit delays, patience) {
      return Tried { got, problems, retried }
    }

    for problem in problems { retried.push_unique(problem) }
  }
}
