// Everyone who's signed in, as the agents' list shows them. The plan leaves out absent agents, but
// the list doesn't.
import ./plan { Plan }
import ./roster { Agent, Roster }

// `position` is among the plan's agents.
pub type Presence = present(position: Size) | absent

// An agent who's present is given as the plan counts them, so one who's been sent is on a break.
pub data Entry { agent: read Agent, presence: Presence }

// Returns the entries in order of name.
pub fn entries(roster: Roster, plan: Plan) -> List<Entry> {
  var everyone = List<Entry>()
  for position, agent in plan.agents() {
    everyone.push(Entry { agent, presence: :present(position) })
  }

  for name in roster.absent {
    if roster.get(name) is some(agent) { everyone.push(Entry { agent, presence: :absent }) }
  }

  everyone.sort_by(entry => entry.agent.name[..])
  everyone
}
