import ./helpers { board_after, play, queue_order, second }

// Ana and Ben are the two Somali speakers, and both have asked for a break.
fn both_queued() -> Board {
  var board = board_after("0 sign_in Ana Somali\n0 sign_in Ben Somali")
  board.request_break("Ana")
  board.request_break("Ben")
  board
}

fn Board.advice(self, name: Name, at: Int) -> plan.Advice? {
  @plan(second(at), outage: none).advice_for(name)
}

test "the second speaker goes when the first is really back" {
  var board = both_queued()
  board.lengthen_break("Ana")
  expect board.advice("Ana", at: 0) == :go_now

  play(edit board, "60 break Ana")
  expect board.advice("Ana", at: 60) is none
  expect board.advice("Ben", at: 60) == :from(second(60) + 20m, :speaker("Somali"))
  expect board.advice("Ben", at: 1300) == :awaits_return(:speaker("Somali"))

  play(edit board, "1310 ready Ana")
  expect board.advice("Ben", at: 1310) == :go_now
}

test "advice is taken back when a caller arrives or the cover leaves" {
  var board = both_queued()
  play(edit board, "1 call a Somali\n2 call b Somali")
  expect board.advice("Ana", at: 2) == :callers_first("Somali")

  play(edit board, "3 sign_out Ben")
  expect board.advice("Ana", at: 3) == :no_cover(:speaker("Somali"))
    and board.queue.requests.size == 1
}

test "the supervisor can reorder, shorten and cancel requests" {
  var board = both_queued()
  board.move_to_front("Ben")
  for _ in 0..5 { board.shorten_break("Ben") }
  expect board.advice("Ana", at: 0) == :from(second(0) + 5m, :speaker("Somali"))

  board.cancel_break("Ben")
  expect board.advice("Ana", at: 0) == :go_now
}

test "only an agent on duty can be queued, and only once" {
  var board = both_queued()
  play(edit board, "5 break Ben")
  expect board.request_break("Ana") fails Refusal.already_queued
  expect board.request_break("Ben") fails Refusal.already_on_break
  expect board.request_break("Cy") fails Refusal.not_signed_in
}

test "an answer takes effect on whichever of its call and its agent is known" {
  var board = board_after("0 sign_in Ana Somali\n1 call a Somali")
  expect play(edit board, "2 answer a Cy") fails roster.NotSignedIn { agent: "Cy" }
  expect board.calls.waiting(second(2)).is_empty()

  expect play(edit board, "3 answer b Ana") fails calls.CallProblem.unknown_call
  expect board.roster.get("Ana")?.calls.keys() == ["b"]
  expect play(edit board, "4 hang_up b") fails calls.CallProblem.unknown_call
  expect board.roster.get("Ana")?.calls.keys() == []
}

test "a lost call frees its agent once they're ready, even if only its answer was reported" {
  var board = board_after("0 sign_in Ana Somali\n0 sign_in Ben Somali")
  if each(true, false) {
    play(edit board, "0 call a Somali\n0 answer a Ana")
  } else {
    expect play(edit board, "0 answer a Ana") fails calls.CallProblem.unknown_call
  }

  board.request_break("Ana")
  expect board.advice("Ana", at: 7200) == :after_call

  play(edit board, "60 ready Ana")
  expect board.advice("Ana", at: 7199) == :after_call and board.advice("Ana", at: 7200) == :go_now

  play(edit board, "7200 call a Somali")
  expect board.advice("Ana", at: 7200) == :go_now
}

test "a caller who's first heard of in a transfer is still shown as waiting" {
  var board = board_after("")
  expect play(edit board, "5 transfer a Somali") fails calls.CallProblem.unknown_call
  expect board.calls.waiting(second(8)) == [calls.Caller { id: "a", language: "Somali", wait: 3s }]
}

test "a transfer frees its agent, and the caller's wait puts them first for cover" {
  board = board_after("""
    0 sign_in Ana English Somali
    0 call a English
    50 answer a Ana
    60 call b English
    70 transfer a Somali
    80 ready Ana
    """)
  expect board.plan(second(80), outage: none).callers.current.duties == [:covers("Somali")]
}

test "an agent who has answered two calls isn't free until both are over" {
  (first_over, last_over) = each(("a", "b"), ("b", "a"))
  var board = board_after("""
    0 sign_in Ana Somali
    0 sign_in Ben Somali
    1 call a Somali
    2 answer a Ana
    3 call b Somali
    4 answer b Ana
    5 hang_up {first_over}
    6 ready Ana
    """)
  board.request_break("Ana")
  expect board.advice("Ana", at: 6) == :after_call

  play(edit board, "7 hang_up {last_over}")
  expect board.advice("Ana", at: 7) == :go_now
}

fn four_queued() -> Board {
  var board = board_after("")
  for name in ["Ana", "Ben", "Cy", "Dee"] {
    play(edit board, "0 sign_in {name} English")
    board.request_break(name)
  }

  board
}

test "a cancel can be undone, once" {
  var board = four_queued()
  expect board.undo_cancel(second(9)) fails CantUndo.nothing_canceled
  board.lengthen_break("Ben")
  board.send("Cy", second(5), outage: none)
  before = copy board.queue.requests
  name: Name = each("Ana", "Ben", "Cy", "Dee")
  board.cancel_break(name)
  expect board.undo_cancel(second(9)) == name
  expect board.undo_cancel(second(9)) fails CantUndo.used_up
  expect board.queue.requests == before
}

test "a request goes back behind all that were ahead of it, in their new order" {
  var board = four_queued()
  board.cancel_break("Cy")
  board.move_to_front("Ben")
  _ = board.undo_cancel(second(9))
  expect queue_order(board) == "Ben Ana Cy Dee"
}

test "an agent who left the queue and joined it again isn't ahead any more" {
  var board = four_queued()
  board.cancel_break("Cy")
  play(edit board, each("1 break Ben\n2 ready Ben", "1 sign_out Ben\n2 sign_in Ben English"))
  board.request_break("Ben")
  _ = board.undo_cancel(second(9))
  expect queue_order(board) == "Ana Cy Dee Ben"
}

test "a request can't come back until its agent is on duty" {
  (leaves, refusal, returns) = each(
    ("1 break Ben", Refusal.already_on_break, "2 ready Ben"),
    ("1 sign_out Ben", Refusal.not_signed_in, "2 sign_in Ben English"),
  )
  var board = four_queued()
  board.cancel_break("Ben")
  play(edit board, leaves)
  expect board.undo_cancel(second(9)) fails CantUndo.refused("Ben", refusal)
  expect queue_order(board) == "Ana Cy Dee"

  play(edit board, returns)
  _ = board.undo_cancel(second(9))
  expect queue_order(board) == "Ana Ben Cy Dee"
}

test "undo leaves an agent's new request alone" {
  var board = four_queued()
  board.cancel_break("Ben")
  board.request_break("Ben")
  expect board.undo_cancel(second(9)) fails CantUndo.refused("Ben", :already_queued)
  expect queue_order(board) == "Ana Cy Dee Ben"
}

// Ana is sent, and then her request is canceled.
fn Board.send_and_cancel(edit self) {
  @send("Ana", second(0), outage: none)
  expect @advice("Ana", at: 0) == :sent
  @cancel_break("Ana")
}

test "a sent request doesn't come back after an event that would have ended it" {
  (script, lapse) = each(
    ("1 call a English\n2 answer a Ana", Lapse.answered_call),
    ("1 call a English\n2 answer a Ana\n3 hang_up a\n4 ready Ana", Lapse.answered_call),
    ("1 break Ana\n2 ready Ana", Lapse.went_off_duty),
    ("1 sign_out Ana\n2 sign_in Ana English", Lapse.went_off_duty),
  )
  var board = four_queued()
  board.send_and_cancel()
  play(edit board, script)
  expect board.undo_cancel(second(9)) fails CantUndo.lapsed("Ana", lapse)
  expect queue_order(board) == "Ben Cy Dee"
}

test "undo doesn't send the last speaker after a colleague has gone in their stead" {
  var board = both_queued()
  board.send_and_cancel()
  match each("s", "1 break Ben", "1 sign_out Ben") {
    "s" => board.send("Ben", second(1), outage: none)
    line => play(edit board, line)
  }

  expect board.undo_cancel(second(9)) fails CantUndo.needed("Ana", "Somali")

  play(edit board, "9 sign_in Cy Somali")
  _ = board.undo_cancel(second(9))
  expect board.advice("Ana", at: 9) == :sent
}

test "undo doesn't send someone whom a colleague has left to fill a place or cover a caller" {
  var board = both_queued()
  play(edit board, "0 sign_in Cy Somali")
  if each(true, false) {
    play(edit board, "0 call a Somali\n0 call b Somali")
  } else {
    for _ in 0..2 { board.raise_minimum("Somali") }
  }

  board.send_and_cancel()
  board.send("Ben", second(1), outage: none)
  expect board.undo_cancel(second(9)) fails CantUndo.needed("Ana", "Somali")
  expect board.advice("Ben", at: 9) == :sent
}

test "undo counts an absent agent as signed out" {
  (script, refusal) = each(
    ("9 ready Ana", CantUndo.needed("Ana", "Somali")),
    ("9 ready Ben", CantUndo.refused("Ana", :absent)),
    ("9 ready Ben\n28800 ready Ana", CantUndo.lapsed("Ana", :went_off_duty)),
  )
  var board = both_queued()
  board.send_and_cancel()
  play(edit board, script)
  board.note_absences(second(28_800))
  expect board.undo_cancel(second(28_800)) fails reason and reason == refusal
}

test "a colleague who was absent before the cancel hasn't left since" {
  var board = both_queued()
  board.send("Ana", second(0), outage: none)
  play(edit board, "9 ready Ana")
  board.note_absences(second(28_800))
  board.cancel_break("Ana")
  play(edit board, each("", "28801 sign_out Ben", "28801 break Ben"))
  board.note_absences(second(28_801))
  expect board.undo_cancel(second(28_801)) == "Ana"
}

test "a sent request comes back, though its agent is needed, if nobody has left since" {
  var board = both_queued()
  board.send("Ana", second(0), outage: none)
  play(edit board, "1 break Ben")
  board.cancel_break("Ana")
  play(edit board, each("", "2 call a Somali", "2 wrap_up Ana", "2 break Ben"))
  _ = board.undo_cancel(second(9))
  expect board.queue.requests == [Request { agent: "Ana", length: 15m, sent_at: second(0) }]
}
