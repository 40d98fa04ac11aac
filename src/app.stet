// The state of the interface: the board, where its events come from, and the supervisor's choices.
import zone { Zone }
import ./board { Board }
import ./events { Name }
import ./feed { Feed }
import ./figures { Period }

pub data App {
  board: Board,
  feed: Feed,
  zone: Zone,
  target: Duration,
  // The time of the latest `refresh`, which is the time that the whole screen is drawn for.
  now: Moment,
  period: Period = :hour,
  // These are names and not rows, so that a key acts on the same agent when a list shifts.
  selected_agent: Name? = none,
  selected_request: Name? = none,
  notice: Text = "",
}

pub fn App.refresh(edit self, now: Moment) {
  @now = now
  if @feed.catch_up(edit @board) is :started_again {
    @notice = "The feed was replaced, so the board and the break queue have started again."
  }

  @board.forget_before(now - Period.day.length)
}

pub fn App.request_break(edit self, name: Name) {
  @board.request_break(name) catch refusal { @notice = "{name} {refusal.message}." }
}
