// How a run ends.
import io
import system

pub const all_done: u8 = 0
pub const not_all_done: u8 = 1
pub const not_started: u8 = 2

// Says why the run can't begin.
pub fn refuse(message: Str) -> u8 {
  io.report(not_started, "offload: {system.unquoted_line(message)}")
}
