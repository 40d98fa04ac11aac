// The agents and the break queue, and the keys that act on the selected agent.
import extra/term_ui as ui
import extra/tui { Style }
import ./app { App }
import ./break_queue { Request }
import ./events { Name }
import ./listing { Entry }
import ./plan { Advice, Plan }
import ./roster { Agent }
import ./styles { alarm, caution, good, muted, plain }
import ./wording

table Column | title: Str {
  agent      | "Agent"
  state      | "State"
  speaks     | "Speaks"
  outlook    | "Break"
}

const state_width = 11
const outlook_width = 6

// A name of up to this many columns is never cut in the agents' list.
const whole_name_width = 16

// The gaps in an agent's row, and room for a scrollbar.
const agent_margins = 4

const verdict_width = 11

// The gaps in a request's row, and room for a scrollbar.
const request_margins = 3

pub fn show(edit app: App, plan: Plan) {
  // A key can change the queue partway through a pass. These are the requests that `plan` has
  // booked.
  requests = copy app.board.queue.requests

  ui.autofocus("agents")
  ui.row(height: :fill, () => {
    ui.panel("Agents", width: :weighted(5), () => {
      ui.with_size((columns, _) => agents(edit app, plan, columns))
    })

    ui.panel("Break queue", width: :weighted(3), () => queue(edit app, plan, requests))
  })
}

fn agents(edit app: App, plan: Plan, columns: Size) {
  entries = listing.entries(app.board.roster, plan)
  names = entries.map(entry => entry.agent.name)
  app.selected_agent.follow(names)

  layout = Layout.new(names, columns)
  agent_row(layout, column => (column.title, Style { bold: true }))
  chosen = app.selected_agent.list("agents", names, row => {
    agent_row(layout, column => cell(app, plan, entries[row], column))
  })

  if entries.is_empty() { return ui.label("Nobody is signed in.", style: muted) }
  selected = chosen else return ui.label("Nobody is selected.", style: muted)
  describe(app, plan, entries[selected])

  name = names[selected]
  app.selected_agent = :of(name)
  if ui.is_pressed(:char('b'), help: "queue") { app.request_break(name) }
  if plan.advice_for(name) is not none { request_keys(edit app, name) }
}

// Draws the line under the list.
fn describe(app: App, plan: Plan, entry: Entry) {
  name = entry.agent.name
  match entry.presence {
    :absent => ui.label("{name} counts as signed out.", style: muted)
    :present(position) => if plan.advice[position] is some(advice) {
      explain("{name} is queued:", advice)
    } else {
      explain("A break for {name}?", plan.advise(position, app.board.settings.usual_break))
    }
  }
}

// A reason that's about a minimum is often too long for one line.
fn explain(lead: Str, advice: Advice) {
  line = "{lead} {wording.reason(advice)}"
  if advice is :from(_, :minimum(_)) | :awaits_return(:minimum(_)) | :no_cover(:minimum(_)) {
    ui.text(line, style: muted)
  } else {
    ui.label(line, style: muted)
  }
}

data Layout { name_width: Int, speaks_width: Int }

// Names and languages share the room that's left, and names get more than their share if they need
// it.
fn Layout.new(names: [Name], columns: Size) -> Layout {
  spare = max(columns - state_width - outlook_width - agent_margins, 0)
  widest = names.map(name => tui.display_width(name)).max() else 0
  name_width = min(widest, whole_name_width).clamp(spare * 2 / 7, spare)
  Layout { name_width, speaks_width: spare - name_width }
}

fn Layout.width(self, column: Column) -> Int {
  match column {
    :agent => @name_width
    :state => state_width
    :speaks => @speaks_width
    :outlook => outlook_width
  }
}

fn agent_row(layout: Layout, content: fn(Column) -> (Text, Style)) {
  ui.row(gap: 1, () => {
    for column in Column.all {
      (text, style) = content(column)
      ui.column(width: :fixed(layout.width(column)), () => ui.label(text, style))
    }
  })
}

fn cell(app: App, plan: Plan, entry: Entry, column: Column) -> (Text, Style) {
  agent = entry.agent
  match (column, entry.presence) {
    (:agent, _) => (agent.name, plain)
    (:state, :present(_)) => state(app, agent)
    (:state, :absent) => ("absent", caution)
    (:speaks, _) => (agent.languages.join(", "), plain)
    (:outlook, :present(position)) => outlook(app, plan, position)
    (:outlook, :absent) => (wording.no_value, muted)
  }
}

fn state(app: App, agent: Agent) -> (Text, Style) {
  match agent.status {
    :on_break(due_back) if due_back <= app.now => ("late back", alarm)
    :on_break(due_back) => ("back {wording.minute(app.zone, due_back)}", caution)
    _ if not agent.calls.is_empty() => ("on a call", plain)
    :wrapping_up => ("wrapping up", plain)
    :ready => ("free", Style { color: :green })
  }
}

// Gives the agent's number in the queue, or else what they'd be told if they joined it.
fn outlook(app: App, plan: Plan, agent: Size) -> (Text, Style) {
  if app.board.queue.position_of(plan.agents()[agent].name) is some(position) {
    return ("#{position + 1}", Style { bold: true })
  }

  advice = plan.advise(agent, app.board.settings.usual_break)
  (wording.outlook(advice, app.zone), Style { ..advice_style(advice), bold: false })
}

fn queue(edit app: App, plan: Plan, requests: [Request]) {
  names = requests.map(request => request.agent)
  app.selected_request.follow(names)
  if requests.is_empty() {
    return ui.text("Select an agent, and press b to queue their break.", style: muted)
  }

  ui.with_size((columns, _) => {
    chosen = app.selected_request.list("queue", names, i => {
      request_item(app, plan, i, requests[i], columns)
    })

    selected = chosen else return
    app.selected_request = :of(names[selected])
    request_keys(edit app, names[selected])
  })
}

fn request_item(app: App, plan: Plan, position: Size, request: Request, columns: Size) {
  advice = plan.advice_for(request.agent) else panic("each request is booked")
  (title, length) = ("{position + 1} {request.agent}", wording.length(request.length))

  // A name that's cut off could send the wrong agent, so a long one goes above its advice.
  is_long = tui.display_width(title) > columns - length.size - verdict_width - request_margins
  if is_long { ui.text(title) }
  ui.row(gap: 1, () => {
    if is_long { ui.spacer() } else { ui.label(title, width: :fill) }
    ui.label(length)
    ui.label(wording.verdict(advice, app.zone), advice_style(advice), :right, :fixed(verdict_width))
  })

  ui.row(padding: (1, 0), () => ui.text(wording.reason(advice), style: muted, width: :fill))
}

fn request_keys(edit app: App, name: Name) {
  if ui.is_pressed(:char('s'), help: "send") { app.send(name) }
  if ui.is_pressed(:char('x'), help: "cancel") { app.cancel_break(name) }
  if ui.is_pressed(:char('f'), help: "first") { app.board.move_to_front(name) }
  if ui.is_pressed(:char('+'), help: "5m") { app.board.lengthen_break(name) }
  if ui.is_pressed(:char('-'), help: "5m") { app.board.shorten_break(name) }
}

table advice_style(advice: Advice) -> Style {
  :go_now                          => good
  :sent or :after_call             => plain
  :callers_first(_) or :from(_, _) or :awaits_return(_) => caution
  :no_cover(_) or :feed_is_down(_) => alarm
  :already_on_break                => muted
}

// From across the room, green means go.
claim every advice: Advice {
  (advice_style(advice).color == good.color) == (advice is :go_now)
}
