// A slow, plain hotline, written from README.md and NOTES.md, to compare the real board with. It
// shares only types with the program. It keeps every call for ever, with each spell in a queue, and
// works out the figures from those. Times are seconds after the epoch.
import ./events { CallId, Language, Name }
import ./figures { Figures, Row, Tally }
import ./helpers { answerable, can_answer_all, filled_places }
import ./roster { Agent, Status }

data Spell { from: Int, to: Int? = none }

data Record { id: CallId, language: Language, spells: List<Spell>, end: End? = none }

type End = abandoned | finished

data Person {
  name: Name,
  languages: events.Languages,
  named_at: Int,
  status: Status = :ready,
  is_absent: Bool = false,
}

// `was_ahead` is whether it stood before the request that was last canceled.
pub data Ask { agent: Name, length: Duration, sent_at: Int? = none, was_ahead: Bool = false }

// `holders` has the agent who has each call. `reports` has each `call`, `answer` and `transfer`
// that wasn't ignored and has had no `hang_up`. `wanted` has the minimum, or 0, of each of
// `helpers.languages`. Since the last cancel, those in `unsent` have had an event that ends being
// sent, and the number on duty has fallen `departures` times.
pub data Model {
  usual_break: Duration,
  lost_after: Int,
  absent_after: Int,
  wanted: List<Int>,
  records: List<Record> = [],
  people: List<Person> = [],
  holders: Map<CallId, Name> = Map(),
  reports: List<(CallId, Int)> = [],
  requests: List<Ask> = [],
  canceled: Ask? = none,
  unsent: List<Name> = [],
  departures: Int = 0,
  bad_lines: Int = 0,
  silent_since: Int? = none,
}

// Takes one line of a script, as `feed_text` does, which the board reads at `now`.
pub fn Model.take_line(edit self, line: Str, now: Int) {
  words: List<Name> = line.words().map(word => copy word)
  at = words[0].to_int() else panic("a line begins with its time")
  @silent_since = min(at, now)
  on_duty = @on_duty(now).size
  match words[1] {
    "call" | "transfer" | "hang_up" => {}
    "answer" => @bring_back(words[3], words[1], at, now)
    else => @bring_back(words[2], words[1], at, now)
  }

  is_good = match words[1] {
    "call" | "answer" | "transfer" | "hang_up" => @call_event(at, words[1], words[2], words.get(3))
    else => @agent_event(at, words[1], words[2], words[3..])
  }

  if not is_good { @bad_lines += 1 }
  if @on_duty(now).size < on_duty { @departures += 1 }
  if words[1] is "answer" | "break" | "sign_out" { @unsent.push(words[words.size - 1]) }
}

fn Model.bring_back(edit self, name: Name, event: Str, at: Int, now: Int) {
  place = @people.find_where(person => person.name == name) else return
  absent_from = @people[place].named_at + @absent_after
  if absent_from <= at and absent_from <= now { @make_absent(place, now) }
  if absent_from <= at and event == "sign_in" { @people[place].status = :ready }
  @people[place].named_at = at
  @people[place].is_absent = false
}

// Call this when the board has read all the lines so far, and its clock says `now`.
pub fn Model.pass_time(edit self, now: Int) {
  for place in 0..@people.size {
    if @people[place].named_at + @absent_after <= now { @make_absent(place, now) }
  }
}

fn Model.make_absent(edit self, place: Size, now: Int) {
  name = copy @people[place].name
  if @on_duty(now).any(agent => agent.name == name) { @departures += 1 }
  @people[place].is_absent = true
  @requests.retain(request => request.agent != name)
  @unsent.push(name)
}

pub fn Model.absent(self) -> Set<Name> {
  Set.of(@people.filter(person => person.is_absent).map(person => person.name))
}

fn Model.present(self) -> List<Person> { @people.filter(person => not person.is_absent) }

fn Model.agent_event(edit self, at: Int, event: Str, name: Name, languages: [Language]) -> Bool {
  place = @people.find_where(person => person.name == name) else {
    if event == "sign_in" {
      @people.push(Person { name, languages: copy languages, named_at: at })
    }

    return event == "sign_in"
  }

  length = @requests.first_where(request => request.agent == name)?.length else @usual_break
  match event {
    "sign_in" => @people[place].languages = copy languages
    "ready" => @people[place].status = :ready
    "wrap_up" => if @is_on_duty(name) { @people[place].status = :wrapping_up }
    "break" => if @people[place].status is not :on_break(_) {
      @people[place].status = :on_break(Moment.from_seconds(at) + length)
    }
    else => {
      _ = @people.remove(place)
      @holders.retain((_, holder) => holder != name)
    }
  }

  if event == "break" or event == "sign_out" { @requests.retain(request => request.agent != name) }
  true
}

fn Model.is_lost(self, id: CallId, now: Int) -> Bool {
  @reports.last_where(((each, _)) => each == id) is some((_, at)) and at + @lost_after <= now
}

pub fn Model.set_aside(self, now: Int) -> Int {
  Set.of(@reports.map(((id, _)) => id)).count(id => @is_lost(id, now))
}

// The label is wanted for a new caller. The old one still counts if they were answered.
fn Model.give_up_on(edit self, id: CallId) {
  _ = @holders.swap_remove(id)
  @records.retain(record => record.id != id or record.left_queue() is not none)
  for edit record in @records {
    if record.id == id and record.end is none { record.end = :finished }
  }
}

// `other` is the event's language or agent.
fn Model.call_event(edit self, at: Int, event: Str, id: CallId, other: Name?) -> Bool {
  if event == "call" and @is_lost(id, at) { @give_up_on(id) }
  if event == "call" and @records.any(record => record.id == id and record.end is none) {
    return false
  }

  @reports.push((id, at))
  if event == "hang_up" { @reports.retain(((each, _)) => each != id) }
  if event != "call" { _ = @holders.swap_remove(id) }
  var is_agent_known = true
  if event == "answer" {
    if edit @people.first_where(person => person.name == other) is some(person) {
      person.status = :wrapping_up
      @holders[id] = person.name
      for edit request in @requests {
        if request.agent == other { request.sent_at = none }
      }
    } else {
      is_agent_known = false
    }
  }

  place = @records.find_where(record => record.id == id and record.end is none) else {
    if event != "answer" and other is some(language) {
      @records.push(Record { id, language, spells: [Spell { from: at }] })
    }

    return event == "call"
  }

  edit record = @records[place]
  last = record.spells.size - 1
  is_waiting = record.spells[last].to is none
  match event {
    "transfer" => {
      record.language = other else panic("a transfer has a language")
      if not is_waiting { record.spells.push(Spell { from: at }) }
    }
    "answer" => if is_waiting {
      record.spells[last].to = at
    } else {
      record.spells.push(Spell { from: at, to: at })
    }
    else => {
      record.end = if is_waiting { :abandoned } else { :finished }
      if is_waiting { record.spells[last].to = at }
    }
  }

  is_agent_known
}

fn Model.is_on_duty(self, name: Name) -> Bool {
  @present().any(person => person.name == name and person.status is not :on_break(_))
}

// Does what the supervisor's key does, with this agent selected. The model gives no advice, so it's
// told what the screen says.
pub fn Model.press(edit self, key: Char, name: Name, now: Int, says_go_now: Bool) {
  place = @requests.find_where(request => request.agent == name) else {
    if key == 'b' and @is_on_duty(name) {
      @requests.push(Ask { agent: name, length: @usual_break })
    }

    return
  }

  if @requests[place].sent_at is not none and key != 'x' { return }
  match key {
    's' if says_go_now => {
      @requests[place].sent_at = now
      @departures += 1
    }
    'x' => {
      for i in 0..@requests.size { @requests[i].was_ahead = i < place }
      @canceled = @requests.remove(place)
      (@unsent, @departures) = ([], 0)
    }
    'f' => @requests = [@requests[place]] + @requests[..place] + @requests[place + 1..]
    '+' => @requests[place].length += 5m
    '-' if @requests[place].length > 5m => @requests[place].length -= 5m
    else => {}
  }
}

// It leaves out those who are sent.
fn Model.on_duty(self, now: Int) -> List<Agent> {
  @agents(now).filter(agent => agent.status is not :on_break(_))
}

fn Model.can_spare(self, name: Name, now: Int) -> Bool {
  everyone = @on_duty(now)
  others = everyone.filter(agent => agent.name != name)
  Set.of(others.flat_map(agent => agent.languages))
      == Set.of(everyone.flat_map(agent => agent.languages))
    and filled_places(others, @wanted) == filled_places(everyone, @wanted)
    and can_answer_all(others, @covered(now))
}

// Does what `u` does. The request joins the end, and passes each one that wasn't ahead of it.
pub fn Model.undo(edit self, now: Int) {
  ask = copy @canceled else return
  if not @is_on_duty(ask.agent) or @requests.any(request => request.agent == ask.agent) { return }

  if ask.sent_at is not none {
    if @unsent.has(ask.agent) or (@departures > 0 and not @can_spare(ask.agent, now)) { return }
  }

  var place = @requests.size
  while place > 0 and not @requests[place - 1].was_ahead { place -= 1 }
  @requests.insert(place, ask)
  @canceled = none
}

// Does what `>` or `<` does, on the language at this position in `helpers.languages`.
pub fn Model.press_in_table(edit self, key: Char, at: Size) {
  if key == '>' and @wanted[at] < 99 { @wanted[at] += 1 }
  if key == '<' and @wanted[at] > 0 { @wanted[at] -= 1 }
}

pub fn Model.is_silent(self, now: Int) -> Bool { @silent_since is some(at) and at + 1800 <= now }

pub fn Model.queue(self) -> List<(Name, Duration)> {
  @requests.map(request => (request.agent, request.length))
}

// Someone who's been sent is on a break, whatever their phone says.
fn Model.status(self, person: Person) -> Status {
  request = @requests.first_where(each => each.agent == person.name) else return person.status
  sent_at = request.sent_at else return person.status
  :on_break(Moment.from_seconds(sent_at) + request.length)
}

// In order of name.
pub fn Model.agents(self, now: Int) -> List<Agent> {
  @present().sorted_by(person => person.name[..]).map(person => Agent {
    name: person.name,
    languages: person.languages,
    status: @status(person),
    calls: Set.of(
      @holders.keys().filter(id => @holders[id] == person.name and not @is_lost(id, now))
    ),
  })
}

// Returns when the caller last left a queue, or none if they're in one.
fn Record.left_queue(self) -> Int? { @spells[@spells.size - 1].to }

fn Record.wait(self, now: Int) -> Int {
  @spells.sum(spell => max((spell.to else now) - spell.from, 0))
}

fn Model.is_waiting(self, record: Record, now: Int) -> Bool {
  record.left_queue() is none and not @is_lost(record.id, now)
}

// Returns the languages of the waiting callers who can be covered, longest wait first.
pub fn Model.covered(self, now: Int) -> List<Language> {
  waiting = @records.filter(record => @is_waiting(record, now))
  in_order = waiting.sorted_by(record => (-record.wait(now), record.id[..]))
  answerable(@agents(now), in_order.map(record => record.language))
}

// Counts one language, or all of them.
fn Model.tally(self, only: Language?, now: Int, period: Int, target: Int) -> Tally {
  records = @records.filter(record => only is none or record.language == only)
  waits = records.filter(record => @is_waiting(record, now)).map(record => record.wait(now))
  counted = records.filter(record => record.left_queue() is some(at) and at >= now - period)
  answered = counted.filter(record => record.end != :abandoned)
  Tally {
    waiting: waits.size,
    covered: @covered(now).count(language => only is none or language == only),
    longest_wait: waits.max().map(seconds => 1s * seconds),
    on_duty: @present().count(person => {
      @status(person) is not :on_break(_)
        and person.languages.any(each => only is none or each == only)
    }),
    answered: answered.size,
    answered_promptly: answered.count(record => record.wait(now) <= target),
    abandoned: counted.size - answered.size,
  }
}

// A language has a row if it has a minimum, someone who's present speaks it, or it has anything
// to count.
pub fn Model.figures(self, now: Int, period: Int, target: Int) -> Figures {
  places = filled_places(@agents(now), @wanted)
  var uncovered = List<Row>(), unfilled = List<Row>(), rest = List<Row>()
  for i, language in helpers.languages {
    row = Row {
      language,
      tally: @tally(language, now, period, target),
      filled: places.count(each => each == language),
      wanted: Size(@wanted[i]),
    }

    if row.tally.covered < row.tally.waiting {
      uncovered.push(row)
    } else if row.filled < row.wanted {
      unfilled.push(row)
    } else if row.wanted > 0
        or row.tally != Tally {}
        or @present().any(each => each.languages.has(language)) {
      rest.push(row)
    }
  }

  Figures {
    rows: uncovered + unfilled + rest,
    total: @tally(none, now, period, target),
    free_agents: @agents(now).count(agent => agent.status is :ready and agent.calls.is_empty()),
  }
}
