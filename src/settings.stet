// What the supervisor has chosen for the board. These outlast a replaced feed.
import ./minimums { Minimums }

pub const default_break = 15m
pub const default_lost_after = 2h
pub const default_absent_after = 8h

pub data Settings {
  // The length of a new request, and of a break that had none.
  usual_break: Duration = default_break,
  // How long it takes for a call with no news to be set aside.
  lost_after: Duration = default_lost_after,
  // How long it takes for an agent with no event to be absent.
  absent_after: Duration = default_absent_after,
  // Only these can be changed while the board is running.
  minimums: Minimums = Minimums.new(),
}
