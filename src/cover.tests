import random
import ./helpers { agent, answerable, any_agents, any_callers, can_answer_all, languages }

test "a multilingual agent covers only the caller who has waited longest" {
  cover = Cover.new([agent("Ana Spanish Somali"), agent("Ben English")], ["Somali", "Spanish"])
  expect cover.duties == [:covers("Somali"), :spare]
}

test "agents are moved along a chain to cover everyone" {
  cover = Cover.new(
    [agent("Ana English Spanish"), agent("Ben Spanish Somali"), agent("Cy Somali")],
    ["Spanish", "Somali", "English"],
  )
  expect cover.duties == [:covers("English"), :covers("Spanish"), :covers("Somali")]
}

test "an agent isn't needed if others can shift to take their caller" {
  cover = Cover.new(
    [agent("Ana Spanish"), agent("Ben Spanish English"), agent("Cy English")],
    ["Spanish", "English"],
  )
  expect cover.without(0)?.duties == [:unavailable, :covers("Spanish"), :covers("English")]
  expect cover.without(0)?.without(2) is none
}

test "it covers the same callers as a search of every assignment" {
  var rng = random.new(each(0..2000))
  agents = any_agents(edit rng, Moment.epoch())
  callers = any_callers(edit rng)
  cover = Cover.new(agents, callers)
  expected = answerable(agents, callers)
  for language in languages {
    expect cover.count(language) == expected.count(each => each == language)
  }

  for i in 0..agents.size {
    others = agents[..i] + agents[i + 1..]
    expect (cover.without(i) is not none) == can_answer_all(others, expected)
  }
}
