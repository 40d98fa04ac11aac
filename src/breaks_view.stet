// The agents and the break queue, and the keys that act on the selected agent.
import extra/term_ui as ui
import extra/tui { Style }
import ./app { App }
import ./break_queue { Request }
import ./events { Name }
import ./plan { Advice, Plan }
import ./roster { Agent }
import ./styles { alarm, caution, good, muted, plain }
import ./wording

const agent_titles = ["Agent", "State", "Speaks", "Break"]
const state_width = 11
const outlook_width = 6

// A name of up to this many columns is never cut in the agents' list.
const whole_name_width = 16

// The gaps in an agent's row, and room for a scrollbar.
const agent_margins = 4

const verdict_width = 11

// The gaps in a request's row, and room for a scrollbar.
const request_margins = 3

pub fn show(edit app: App, plan: Plan) {
  // A key can change the queue partway through a pass. These are the requests that `plan` has
  // booked.
  requests = copy app.board.queue.requests

  ui.autofocus("agents")
  ui.row(height: :fill, () => {
    ui.panel("Agents", width: :weighted(5), () => {
      ui.with_size((columns, _) => agents(edit app, plan, columns))
    })

    ui.panel("Break queue", width: :weighted(3), () => queue(edit app, plan, requests))
  })
}

fn agents(edit app: App, plan: Plan, columns: Size) {
  // Those who are absent are listed too, though they aren't in the plan.
  absent = app.board.roster.absent.filter_map(name => copy try app.board.roster.get(name))
  everyone = (plan.cover.agents[..] + absent).sorted_by(agent => agent.name[..])
  names = everyone.map(agent => agent.name)
  app.selected_agent.follow(names)

  widths = agent_widths(names, columns)
  agent_row(widths, column => ui.label(agent_titles[column], style: Style { bold: true }))
  chosen = app.selected_agent.list("agents", names, row => agent_row(widths, column => {
    agent = everyone[row]
    match column {
      0 => ui.label(agent.name)
      1 => state_label(app, agent)
      2 => ui.label(agent.languages.join(", "))
      else => break_label(app, plan, agent.name)
    }
  }))

  if everyone.is_empty() { return ui.label("Nobody is signed in.", style: muted) }
  selected = chosen else return ui.label("Nobody is selected.", style: muted)
  name = names[selected]
  app.selected_agent = :of(name)
  if plan.advice_for(name) is some(advice) {
    explain("{name} is queued:", advice)
  } else if plan.position_of(name) is some(agent) {
    explain("A break for {name}?", plan.advise(agent, app.board.settings.usual_break))
  } else {
    ui.label("{name} counts as signed out.", style: muted)
  }

  if ui.is_pressed(:char('b'), help: "queue") { app.request_break(name) }
  if plan.advice_for(name) is not none { request_keys(edit app, name) }
}

// A reason that's about a minimum is often too long for one line.
fn explain(lead: Str, advice: Advice) {
  line = "{lead} {wording.reason(advice)}"
  if advice is :from(_, :minimum(_)) | :awaits_return(:minimum(_)) | :no_cover(:minimum(_)) {
    ui.text(line, style: muted)
  } else {
    ui.label(line, style: muted)
  }
}

// Names and languages share the room that's left, and names get more than their share if they need
// it.
fn agent_widths(names: [Name], columns: Size) -> List<Int> {
  spare = max(columns - state_width - outlook_width - agent_margins, 0)
  widest = names.map(name => tui.display_width(name)).max() else 0
  name_width = min(widest, whole_name_width).clamp(spare * 2 / 7, spare)
  [name_width, state_width, spare - name_width, outlook_width]
}

fn agent_row(widths: [Int], cell: fn(Size)) {
  ui.row(
    gap: 1,
    () => for column, width in widths { ui.column(width: :fixed(width), () => cell(column)) },
  )
}

fn state_label(app: App, agent: Agent) {
  match agent.status {
    _ if app.board.roster.absent.has(agent.name) => ui.label("absent", style: caution)
    :on_break(due_back) if due_back <= app.now => ui.label("late back", style: alarm)
    :on_break(due_back) => ui.label("back {wording.minute(app.zone, due_back)}", style: caution)
    _ if not agent.calls.is_empty() => ui.label("on a call")
    :wrapping_up => ui.label("wrapping up")
    :ready => ui.label("free", style: Style { color: :green })
  }
}

// Shows the agent's place in the queue, or else what they'd be told if they joined it.
fn break_label(app: App, plan: Plan, name: Name) {
  if app.board.queue.position_of(name) is some(place) {
    return ui.label("#{place + 1}", style: Style { bold: true })
  }

  agent = plan.position_of(name) else return ui.label(wording.no_value, style: muted)
  advice = plan.advise(agent, app.board.settings.usual_break)
  ui.label(wording.outlook(advice, app.zone), style: Style { ..advice_style(advice), bold: false })
}

fn queue(edit app: App, plan: Plan, requests: [Request]) {
  names = requests.map(request => request.agent)
  app.selected_request.follow(names)
  if requests.is_empty() {
    return ui.text("Select an agent, and press b to queue their break.", style: muted)
  }

  ui.with_size((columns, _) => {
    chosen = app.selected_request.list("queue", names, i => {
      request_item(app, plan, i, requests[i], columns)
    })

    selected = chosen else return
    app.selected_request = :of(names[selected])
    request_keys(edit app, names[selected])
  })
}

fn request_item(app: App, plan: Plan, place: Size, request: Request, columns: Size) {
  advice = plan.advice_for(request.agent) else panic("each request is booked")
  (title, length) = ("{place + 1} {request.agent}", wording.length(request.length))

  // A name that's cut off could send the wrong agent, so a long one goes above its advice.
  is_long = tui.display_width(title) > columns - length.size - verdict_width - request_margins
  if is_long { ui.text(title) }
  ui.row(gap: 1, () => {
    if is_long { ui.spacer() } else { ui.label(title, width: :fill) }
    ui.label(length)
    ui.label(wording.verdict(advice, app.zone), advice_style(advice), :right, :fixed(verdict_width))
  })

  ui.row(padding: (1, 0), () => ui.text(wording.reason(advice), style: muted, width: :fill))
}

fn request_keys(edit app: App, name: Name) {
  if ui.is_pressed(:char('s'), help: "send") { app.send(name) }
  if ui.is_pressed(:char('x'), help: "cancel") { app.cancel_break(name) }
  if ui.is_pressed(:char('f'), help: "first") { app.board.move_to_front(name) }
  if ui.is_pressed(:char('+'), help: "5m") { app.board.lengthen_break(name) }
  if ui.is_pressed(:char('-'), help: "5m") { app.board.shorten_break(name) }
}

table advice_style(advice: Advice) -> Style {
  :go_now                          => good
  :sent or :after_call             => plain
  :callers_first(_) or :from(_, _) or :awaits_return(_) => caution
  :no_cover(_) or :feed_is_down(_) => alarm
  :already_on_break                => muted
}

// From across the room, green means go.
claim every advice: Advice {
  (advice_style(advice).color == good.color) == (advice is :go_now)
}
