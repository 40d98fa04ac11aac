fn parsed(text: Str) -> Text? {
  minimums = try Minimums.parse(text)
  minimums.languages().map(language => "<{language}> {minimums.wanted(language)}").join(" ")
}

test parsed {
  "Spanish=99,English=1" => "<English> 1 <Spanish> 99"
  "Haitian Creole=2"     => "<Haitian Creole> 2"
  "English=2,english=3"  => "<English> 2 <english> 3"
  "English=2, English=3" => "< English> 3 <English> 2"
  ""                     => none
  "English"              => none
  "English="             => none
  "=2"                   => none
  " =2"                  => none
  "English=0"            => none
  "English=100"          => none
  "English=-1"           => none
  "English=2.5"          => none
  "English=2,"           => none
  "English=2 Spanish=1"  => none
  "English=2,English=2"  => none
}
