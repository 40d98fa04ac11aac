import random
import ./helpers { agent, any_agents, any_minimums, filled_places, keep, languages }

fn parsed(text: Str) -> Text? {
  minimums = try Minimums.parse(text)
  minimums.languages().map(language => "<{language}> {minimums.wanted(language)}").join(" ")
}

test parsed {
  "Spanish=99,English=1" => "<English> 1 <Spanish> 99"
  "Haitian Creole=2"     => "<Haitian Creole> 2"
  "English=2,english=3"  => "<English> 2 <english> 3"
  " Haitian Creole=1"    => "<Haitian Creole> 1"
  " Thai = 2 ,  Lao= 3 " => "<Lao> 3 <Thai> 2"
  "Thai=2,\u{a0}Lao=3"   => "<Lao> 3 <Thai> 2"
  "English=2, English=3" => none
  "English=1 2"          => none
  "English= "            => none
  ""                     => none
  "English"              => none
  "English="             => none
  "=2"                   => none
  " =2"                  => none
  "English=0"            => none
  "English=100"          => none
  "English=-1"           => none
  "English=2.5"          => none
  "English=2,"           => none
  "English=2 Spanish=1"  => none
  "English=2,English=2"  => none
}

expect keep("Spanish=2,English=3,Somali=1").places()
  == ["English", "Somali", "Spanish", "English", "Spanish", "English"]

test "an agent fills one place, and a first place comes before a second" {
  agents = [agent("Ana English Spanish"), agent("Ben English")]
  expect keep("English=2,Spanish=1").fill(agents).duties == [:covers("Spanish"), :covers("English")]
  expect keep("Spanish=1,English=1").fill(agents[..1]).duties == [:covers("English")]
}

test "it fills the same places as a search of every assignment" {
  var rng = random.new(each(0..2000))
  agents = any_agents(edit rng, Moment.epoch())
  minimums = any_minimums(edit rng)
  places = minimums.fill(agents)
  expected = filled_places(agents, languages.map(language => minimums.wanted(language)))
  for language in languages {
    expect places.count(language) == expected.count(each => each == language)
  }
}
