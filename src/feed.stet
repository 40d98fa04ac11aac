// Follows the file that the phone system appends its events to.
import io
import json
import ./board { Board }
import ./calls { CallProblem }
import ./events
import ./roster { NotSignedIn }

// `problem` is why the latest read failed, if it did. `bad_lines` counts those that couldn't be
// applied in full, and `last_complaint` is about the latest of them. `last_event_read_at` is by our
// own clock, which may be behind the phone system's.
pub type Feed {
  path: Path,
  progress: Progress = Progress {},
  pub readonly problem: Text? = none,
  pub readonly bad_lines: Size = 0,
  pub readonly last_complaint: Text = "",
  pub readonly last_event_read_at: Moment? = none,
}

// `tail` is the last bytes before `offset`, kept to notice a file that's rewritten in place.
type Progress {
  file: io.Stat? = none,
  offset: Size = 0,
  tail: List<u8> = [],
  line_number: Size = 0,
  unfinished_line: List<u8> = [],
}

const tail_bytes = 256

pub type Reading = continued | started_again

pub fn Feed.new(path: Path) -> Feed { Feed { path } }

pub fn Feed.is_up(self) -> Bool { @progress.file is not none and @problem is none }

// Applies the lines that have been added since the last call. If the file has been replaced or cut,
// or its `tail` has changed, the board starts again.
pub fn Feed.catch_up(edit self, edit board: Board, now: Moment) -> Reading {
  claim board.settings == old board.settings
  claim board.undo.request()
    == if result is :started_again { none } else { (old board.undo).request() }

  // A problem is recorded unless the file was opened and read to its end.
  claim if @problem is none { io.open returned _ and io.File.read_with returned _ }

  var reading = Reading.continued
  @problem = none
  {
    file = io.open(@path)
    stat = file.stat()
    if stat.kind is :folder { fail file.error(:is_folder) }
    if stat.kind is not :file { fail file.error(:not_file) }
    if not @progress.continues_in(file, stat) {
      self = Feed.new(@path)
      board = Board.new(board.settings)
      reading = :started_again
    }

    @progress.file = stat
    file.read_with(at: @progress.offset, chunk => @take_chunk(edit board, chunk, now))
  } catch e {
    @problem = "{e}"
  }

  reading
}

fn Progress.continues_in(self, file: io.File, stat: io.Stat) -> Bool {
  before = @file else return true
  before.is_same_file(stat) and file.read_exact(@offset - @tail.size, @tail.size) == @tail
}

// The phone system may be partway through a line, so one counts only when its newline has come.
fn Feed.take_chunk(edit self, edit board: Board, chunk: [u8], now: Moment) {
  claim board.undo.request() == (old board.undo).request()

  @progress.offset += chunk.size
  @progress.tail = copy (@progress.tail + chunk.last_items(tail_bytes)).last_items(tail_bytes)

  var rest = chunk
  while rest.cut('\n') is (line_end, some(after)) {
    line = replace(edit @progress.unfinished_line, []) + line_end
    @take_line(edit board, line, now)
    rest = after
  }

  @progress.unfinished_line.extend(rest)
}

fn Feed.take_line(edit self, edit board: Board, line: [u8], now: Moment) {
  @progress.line_number += 1
  text = (line.strip_prefix("\u{feff}") else line).trim()
  if text.is_empty() { return }

  {
    event = events.parse(text)
    @last_event_read_at = now
    board.apply(event, now)
  } catch e {
    reason: Text = match e {
      json.Error(problem) => "{problem}"
      CallProblem(problem) => problem.message
      NotSignedIn(problem) => "{problem.agent} isn't signed in"
    }

    @bad_lines += 1
    @last_complaint = "line {@progress.line_number}: {reason}"
  }
}
