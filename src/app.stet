// The state of the interface: the board, where its events come from, and the supervisor's choices.
import zone { Zone }
import ./board { Board }
import ./demo { Demo }
import ./events { Name }
import ./feed { Feed }
import ./figures { Period }
import ./notice { Notice }
import ./plan { Outage, Plan }
import ./selection { Selection }

pub const refresh_interval = 500ms

// The demo's clock runs this many times too fast, so that there's a break to watch.
pub const demo_speed = 10

// A feed that's silent for this long is taken to have stopped.
const dead_silence = 30m

pub type Source = feed(Feed) | demo(Demo)

pub data App {
  board: Board,
  source: Source,
  zone: Zone,
  target: Duration,
  // The time of the latest `refresh`, which is the time that the whole screen is drawn for.
  now: Moment,
  period: Period = :hour,
  selected_agent: Selection = :unused,
  selected_request: Selection = :unused,
  selected_language: Selection = :unused,
  notice: Notice? = none,
}

// Call this once in each `refresh_interval`.
pub fn App.refresh(edit self, clock: Moment) {
  // Nobody is left to count as cover once the limit has passed since their last event.
  claim every name: Name {
    not (@board.roster.is_present(name) and @board.roster.is_unheard_of(name, @now))
  }

  match edit @source {
    :feed(feed) => {
      @now = clock
      if feed.catch_up(edit @board, clock) is :started_again { @notice = :feed_replaced }
    }
    :demo(demo) => {
      demo.advance(edit @board, refresh_interval * demo_speed)
      @now = demo.now
    }
  }

  @board.note_absences(@now)
  @board.forget_before(@now - Period.day.length)
}

pub fn App.plan(self) -> Plan {
  claim @board.is_counted_by(result.agents(), @now)
  claim result.waiting == @board.calls.waiting(@now).map(caller => caller.language)
  claim result.minimums == @board.settings.minimums

  // Nobody is told to go after a read of the feed has failed.
  claim if @source is :feed(feed) and feed.problem is not none {
    every name: Name { result.advice_for(name) != :go_now }
  }

  // Nor after half an hour with no event.
  claim if @source is :feed(_) and @board.last_event is some(at) and @now - at >= 30m {
    every name: Name { result.advice_for(name) != :go_now }
  }

  // Even if that event is dated in the future.
  claim if @source is :feed(feed) and feed.last_event_read_at is some(at) and @now - at >= 30m {
    every name: Name { result.advice_for(name) != :go_now }
  }

  @board.plan(@now, @outage())
}

// It's negative if the last event is dated in the future.
pub fn App.last_event_age(self) -> Duration? { @now - try @board.last_event }

fn App.outage(self) -> Outage? {
  :feed(feed) = @source else return none
  if not feed.is_up() { return :unreadable }
  if @is_long_ago(@board.last_event) or @is_long_ago(feed.last_event_read_at) {
    :silent
  } else {
    none
  }
}

fn App.is_long_ago(self, time: Moment?) -> Bool { time is some(at) and @now - at >= dead_silence }

pub fn App.send(edit self, name: Name) {
  // A request is never left unsent without a notice.
  claim every request in @board.queue.requests {
    if request.agent == name and request.sent_at is none { @notice == :not_sent(name) }
  }

  @board.send(name, @now, @outage())
  if @board.queue.position_if_unsent(name) is not none {
    @notice = :not_sent(name)
  } else if @notice == :not_sent(name) {
    @notice = none
  }
}

pub fn App.request_break(edit self, name: Name) {
  @board.request_break(name) catch refusal { @notice = :not_queued(name, refusal) }
}

pub fn App.cancel_break(edit self, name: Name) {
  if @board.queue.position_of(name) is none { return }
  @board.cancel_break(name)
  @notice = :canceled(name)
}

pub fn App.undo_cancel(edit self) {
  name = @board.undo_cancel(@now) catch reason {
    @notice = :cant_undo(reason)
    return
  }

  @notice = :put_back(name)
}
