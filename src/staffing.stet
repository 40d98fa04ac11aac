// A matching of agents to callers or to places, which has to hold up as agents are told to go.
import ./cover { Cover, covering }
import ./events { Language }

pub type Staffing {
  // The matching as things stand, which is what the screen shows.
  pub readonly current: Cover,
  // One that does without those who are told to go.
  pub readonly remaining: Cover,
}
  claim @remaining.agents == @current.agents

  // The agents who stay cover as much in each language as before.
  claim every language: Language {
    covering(@remaining.duties, language) == covering(@current.duties, language)
  }

pub fn Staffing.new(take cover: Cover) -> Staffing { Staffing { current: cover, remaining: cover } }

// Returns a language that would be left shorter if this agent were told to go too.
pub fn Staffing.needs(self, agent: Size) -> Language? {
  require agent < @current.agents.size

  @remaining.needs(agent)
}

pub fn Staffing.let_go(edit self, agent: Size) {
  require agent < @current.agents.size
  claim identical(@current, old @current)

  // The agent no longer remains, and nor does anyone who was let go earlier.
  claim every i, duty in (old @remaining).duties {
    if i == agent or duty is :unavailable { @remaining.duties[i] is :unavailable }
  }

  @remaining = @remaining.without(agent) else panic("an agent who's told to go isn't needed")
}
