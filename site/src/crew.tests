fn crew_of(names: [Str]) -> Crew {
  var crew = Crew()
  for name in names { crew.add(name, "Keep moving") }
  crew
}

test "the roll is alphabetical, whatever the case and the accents" {
  expect crew_of(["Frank", "Émile", "dot", "Ada"]).roll() == [3, 2, 1, 0]
}

test "stray spaces are dropped" {
  var crew = Crew()
  crew.add("  Mary   Lou ", " Walk  a width ")
  expect crew.members == [Member { name: "Mary Lou", target: "Walk a width" }]
}

test "a member needs a name of their own and a target, and neither can be too long" {
  var crew = crew_of(["Mary Lou"])
  expect crew.add(" ", "Float") fails :no_name
  expect crew.add("mary  LOU", "Float") fails :name_taken(_)
  expect crew.add("Ada", " ") fails :no_target
  expect crew.add("é".repeat(31), "Float") fails :long_name
  expect crew.add("Ada", "é".repeat(81)) fails :long_target
  expect crew.members.size == 1
  crew.add("é".repeat(30), "é".repeat(80))
}

test "a pasted name with a no-break space is the same name" {
  var crew = crew_of(["Mary Lou"])
  expect crew.add("Mary\u{a0}Lou", "Float") fails :name_taken(_)
}

test "a member may keep their own name, but not take another's" {
  var crew = crew_of(["Ada", "Bert"])
  crew.revise(1, "BERT", "Float")
  expect crew.members[1] == Member { name: "BERT", target: "Float" }
  expect crew.revise(1, "Ada", "Float") fails :name_taken(_)
}

test "a member who is off the list stays off it when their details change" {
  var crew = crew_of(["Cy", "Ada", "Bert"])
  crew.set_listed(1, false)
  crew.revise(1, "Ada", "Float")
  expect crew.listed() == [2, 0] and crew.unlisted() == [1]
}
