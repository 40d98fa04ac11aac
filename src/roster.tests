const at = Moment.epoch()
const due_back = Moment.from_seconds(900)

fn ana_and_ben() -> Roster {
  var roster = Roster.new(absent_after: 8h)
  roster.sign_in("Ben", ["English"], at)
  roster.sign_in("Ana", ["Spanish", "English"], at)
  roster
}

fn Roster.free_names(self) -> Text {
  @agents().filter(agent => agent.is_free()).map(agent => agent.name).join(" ")
}

test "an agent is free again once the call is over and they're ready, in either order" {
  var roster = ana_and_ben()
  expect roster.free_names() == "Ana Ben"
  roster.take_call("Ana", "7", at)
  expect roster.free_names() == "Ben"

  is_ready_first = each(true, false)
  if is_ready_first { roster.set_status("Ana", :ready, at) } else { roster.release_call("7") }
  expect roster.free_names() == "Ben" and not roster.agents()[0].is_on_break()

  if is_ready_first { roster.release_call("7") } else { roster.set_status("Ana", :ready, at) }
  expect roster.free_names() == "Ana Ben"
}

test "a call that's handed over belongs to the second agent alone" {
  var roster = ana_and_ben()
  roster.take_call("Ana", "7", at)
  roster.take_call("Ben", "7", at)
  expect roster.get("Ana")?.calls.keys() == [] and roster.get("Ben")?.calls.keys() == ["7"]
}

test "signing in again changes the languages, but doesn't end a call" {
  var roster = ana_and_ben()
  roster.take_call("Ana", "7", at)
  roster.sign_in("Ana", ["Somali"], at)
  expect roster.free_names() == "Ben" and roster.agents()[0].languages == ["Somali"]
}

test "an agent on a break is off duty, and a repeated report doesn't lengthen it" {
  var roster = ana_and_ben()
  roster.set_status("Ana", :on_break(due_back), at)
  roster.set_status("Ana", :on_break(due_back + 5m), at)
  expect roster.free_names() == "Ben" and roster.agents()[0].is_on_break()
  expect roster.get("Ana")?.status == :on_break(due_back)
}

test "an agent who has signed out is unknown" {
  var roster = ana_and_ben()
  roster.sign_out("Ana")
  expect roster.set_status("Ana", :ready, at) fails NotSignedIn { agent: "Ana" }
  expect roster.take_call("Ana", "7", at) fails NotSignedIn { agent: "Ana" }
  expect roster.sign_out("Ana") fails NotSignedIn { agent: "Ana" }
  expect roster.agents().size == 1
}
