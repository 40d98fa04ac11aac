import ./helpers { nine }

fn change_in(fields: Str) -> Change { parse("\{\"at\":\"2027-01-07T09:00:00Z\",{fields}}").change }

fn complaint_about(line: Str) -> Text {
  _ = parse(line) catch e { return "{e}" }
  "accepted"
}

test "each kind of event is read" {
  expect change_in(`"event":"sign_in","agent":"Ana","languages":["Spanish","English"]`)
    == :sign_in(SignIn { agent: "Ana", languages: ["Spanish", "English"] })
  expect change_in(`"event":"ready","agent":"Ana"`) == :ready(ByAgent { agent: "Ana" })
  expect change_in(`"event":"wrap_up","agent":"Ana"`) == :wrap_up(ByAgent { agent: "Ana" })
  expect change_in(`"event":"break","agent":"Ana"`) == :start_break(ByAgent { agent: "Ana" })
  expect change_in(`"event":"sign_out","agent":"Ana"`) == :sign_out(ByAgent { agent: "Ana" })
  expect change_in(`"event":"call","call":"7","language":"Somali"`)
    == :call(Arrival { call: "7", language: "Somali" })
  expect change_in(`"event":"answer","call":"7","agent":"Ana"`)
    == :answer(Answer { call: "7", agent: "Ana" })
  expect change_in(`"event":"transfer","call":"7","language":"Spanish"`)
    == :transfer(Transfer { call: "7", language: "Spanish" })
  expect change_in(`"event":"hang_up","call":"7"`) == :hang_up(HangUp { call: "7" })
}

test "a time may have an offset, and come last" {
  expect parse(`{"event":"hang_up","call":"7","at":"2027-01-07T04:00:00-05:00"}`).at == nine
}

test "a caller's details are dropped" {
  expect change_in(`"event":"call","call":"7","language":"Somali","from":"555-0100"`)
    == :call(Arrival { call: "7", language: "Somali" })
}

test "a bad line is refused, with a reason that doesn't quote it" {
  expect complaint_about("555-0100") == "must be JSON, but has a syntax error at byte 0"
  expect complaint_about(`{"event":"ready","agent":"Ana"}`) == `"at": is needed`
  expect complaint_about(`{"at":"555-0100","event":"ready","agent":"Ana"}`)
    == `"at": must be a date and time, such as 2026-01-02T03:04:05Z`
  expect change_in(`"event":"lunch"`) fails json.Error { path: "event", .. }
  expect change_in(`"event":"ready","agent":" "`) fails json.Error { path: "agent", .. }
  expect change_in(`"event":"sign_in","agent":"Ana","languages":[]`) fails json.Error {
    path: "languages",
    ..,
  }
}
