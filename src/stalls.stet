// When a device is given up. One stalled file or folder may be a bad sector, but after enough in a
// row the device is taken for dead. Otherwise each of thousands would wait out its own time limits.
import ./storage { Device, MaxStalls, Patience, Problem, Target }

// The count for one card's work. A listing keeps one of its own, so that the files that it found
// are still copied if it's given up.
// - `in_a_row`: how many of the latest files have stalled on each device, in the order they began
//   to.
// - `given_up`: what the verdict tells of. A dead device is here only once something is left
//   untried on it, since otherwise a higher limit would change nothing.
pub type Stalls {
  limit: MaxStalls,
  in_a_row: Map<Device, Size>,
  pub readonly given_up: List<GivenUp>,
}

pub data GivenUp { device: Device, stalls: MaxStalls }

pub fn Stalls.new(patience: Patience) -> Stalls {
  Stalls { limit: patience.max_stalls, in_a_row: Map(), given_up: [] }
}

// Counts one file or folder, which met these problems. A device that wasn't asked for it keeps its
// count, so a dead one stays dead.
pub fn Stalls.count(edit self, asked: [Device], problems: [Problem]) {
  var stalled = List<Device>()
  for problem in problems {
    if problem.is_stall() and asked.has(problem.device) { stalled.push_unique(problem.device) }
  }

  @in_a_row.retain((device, _) => stalled.has(device) or not asked.has(device))
  for device in stalled { @in_a_row.get_or_insert(device, 0) += 1 }
}

pub fn Stalls.is_dead(self, device: Device) -> Bool { (@in_a_row.get(device) else 0) >= @limit }

pub fn Stalls.live_targets(self) -> List<Target> {
  Target.all.filter(target => not @is_dead(:target(target)))
}

// Notes that something is left untried on the device.
pub fn Stalls.give_up(edit self, device: Device) {
  @given_up.push_unique(GivenUp { device, stalls: @limit })
}

// Offloading needs every device for every file, so it calls this whenever a file is left.
pub fn Stalls.give_up_the_dead(edit self) {
  for device in @in_a_row.keys() {
    if @is_dead(device) { @give_up(device) }
  }
}

// Restoring may never need the second drive, so it gives a device up only when it comes to ask.
pub fn Stalls.may_ask(edit self, device: Device) -> Bool {
  if not @is_dead(device) { return true }
  @give_up(device)
  false
}
