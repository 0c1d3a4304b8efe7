fn crew_of(names: [Str]) -> Crew {
  var crew = Crew()
  for name in names { crew.add(name, "Keep moving") }
  crew
}

test "the roll is alphabetical, whatever the case and the accents" {
  expect crew_of(["Frank", "Émile", "dot", "Ada"]).roll() == [3, 2, 1, 0]
}

test "stray spaces are dropped" {
  var crew = Crew()
  crew.add("  Mary   Lou ", " Walk  a width ")
  expect crew.members == [Member { name: "Mary Lou", target: "Walk a width" }]
}

test "a member needs a name of their own and a target, and neither can be too long" {
  var crew = crew_of(["Mary Lou"])
  expect crew.add(" ", "Float") fails :no_name
  expect crew.add("mary  LOU", "Float") fails :name_taken(_)
  expect crew.add("Ada", " ") fails :no_target
  expect crew.add("é".repeat(31), "Float") fails :long_name
  expect crew.add("Ada", "é".repeat(81)) fails :long_target
  expect crew.members.size == 1
  crew.add("é".repeat(30), "é".repeat(80))
}

test "a pasted name with a no-break space is the same name" {
  var crew = crew_of(["Mary Lou"])
  expect crew.add("Mary\u{a0}Lou", "Float") fails :name_taken(_)
}

// Unicode's white space, and then its two spaces that have no width.
const spaces =
  " \t\n\u{b}\u{c}\r\u{85}\u{a0}\u{1680}\u{2000}\u{2001}\u{2002}\u{2003}\u{2004}\u{2005}"
    + "\u{2006}\u{2007}\u{2008}\u{2009}\u{200a}\u{2028}\u{2029}\u{202f}\u{205f}\u{3000}\u{200b}\u{feff}"

test "any kind of space, anywhere in a name or a target, is just a space" {
  for space in spaces.chars {
    var crew = crew_of(["Ada"])
    expect crew.add("{space} {space}", "Float") fails :no_name
    expect crew.add("Bert", "{space}") fails :no_target
    crew.add("{space}Mary{space}Lou{space}", "Walk {space}a{space}{space}width")
    expect crew.members[1] == Member { name: "Mary Lou", target: "Walk a width" }
    expect crew.add("Mary{space} Lou", "Float") fails :name_taken(_)
    expect crew.revise(0, "Mary {space}Lou", "Float", false) fails :name_taken(_)
  }
}

test "a member may keep their own name, but not take another's" {
  var crew = crew_of(["Ada", "Bert"])
  crew.revise(1, "BERT", "Float", false)
  expect crew.members[1] == Member { name: "BERT", target: "Float" }
  expect crew.revise(1, "Ada", "Float", false) fails :name_taken(_)
}

test "a member who is off the list stays off it when their details change" {
  var crew = crew_of(["Cy", "Ada", "Bert"])
  crew.set_listed(1, false)
  crew.revise(1, "Ada", "Float", false)
  expect crew.listed() == [2, 0] and crew.unlisted() == [1]
}
