import ./helpers { second }
import ./settings { default_lost_after }

fn Calls.outcomes(self, from: Int = 0) -> List<Outcome> {
  var outcomes = List<Outcome>()
  @each_outcome(second(from), outcome => outcomes.push(outcome))
  outcomes
}

// The caller waits for 20 s, talks for 100 s, and is then sent to the Somali queue.
fn transferred_call() -> Calls {
  var calls = Calls.new(default_lost_after)
  calls.arrive("a", "English", second(0))
  calls.answer("a", second(20))
  calls.transfer("a", "Somali", second(120))
  calls
}

test "a transferred caller keeps their wait, and their place ahead of newer callers" {
  var calls = transferred_call()
  calls.arrive("b", "Somali", second(110))
  expect calls.waiting(second(125)) == [
    Caller { id: "a", language: "Somali", wait: 25s },
    Caller { id: "b", language: "Somali", wait: 15s },
  ]
}

test "a transferred call counts once, by how it ended" {
  var calls = transferred_call()
  expect calls.outcomes().is_empty()

  is_answered = each(true, false)
  if is_answered { calls.answer("a", second(150)) } else { calls.hang_up("a", second(150)) }
  expected = [Outcome { at: second(150), language: "Somali", wait: 50s, is_answered }]
  expect calls.outcomes() == expected

  if is_answered { calls.hang_up("a", second(400)) }
  expect calls.outcomes() == expected and calls.live.is_empty()
}

test "a repeated or unknown call changes nothing" {
  var calls = transferred_call()
  expect calls.arrive("a", "English", second(130)) fails :repeated_call
  expect calls.answer("b", second(130)) fails :unknown_call
  expect calls.transfer("b", "Somali", second(130)) fails :unknown_call
  expect calls.hang_up("b", second(130)) fails :unknown_call
  expect calls == transferred_call()
}

test "a call is lost two hours after its last event, and a repeat doesn't put that off" {
  var calls = transferred_call()
  expect calls.arrive("a", "English", second(7319)) fails :repeated_call
  expect calls.waiting(second(7319)).size == 1 and calls.count_lost(second(7319)) == 0
  expect calls.waiting(second(7320)).is_empty() and calls.count_lost(second(7320)) == 1
  expect calls.outcomes().is_empty()
}

test "a lost caller who turns out to be real counts once, with their whole wait" {
  var calls = transferred_call()
  is_answered = each(true, false)
  if is_answered { calls.answer("a", second(9120)) } else { calls.hang_up("a", second(9120)) }
  expect calls.count_lost(second(9120)) == 0
  expect calls.outcomes()
    == [Outcome { at: second(9120), language: "Somali", wait: 9020s, is_answered }]
}

test "a clock that's behind the phone system's takes nothing from a wait" {
  expect transferred_call().waiting(second(60))[0].wait == 20s
}

test "old outcomes are left out, and then forgotten, but a waiting caller never is" {
  var calls = transferred_call()
  calls.arrive("b", "Somali", second(0))
  calls.hang_up("b", second(10))
  expect calls.outcomes(from: 10).size == 1 and calls.outcomes(from: 11).is_empty()
  calls.forget_before(second(10))
  expect calls.outcomes().size == 1
  calls.forget_before(second(1000))
  expect calls == transferred_call()
}

type Step = tick | answer | transfer

test "a wait is the number of seconds that were spent in any queue" (steps: List<Step>) {
  var calls = Calls.new(default_lost_after), now = 0, is_queued = true, seconds_queued = 0
  calls.arrive("a", "English", second(0))
  for step in steps {
    match step {
      :tick => {
        now += 1
        if is_queued { seconds_queued += 1 }
      }
      :answer => calls.answer("a", second(now))
      :transfer => calls.transfer("a", "Somali", second(now))
    }

    if step is not :tick { is_queued = step is :transfer }
    waiting = calls.waiting(second(now)).map(caller => caller.wait)
    answered = calls.outcomes().map(outcome => outcome.wait)
    expect waiting + answered == [1s * seconds_queued]
    expect waiting.is_empty() != is_queued
  }
}
