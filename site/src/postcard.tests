import ./fixtures { day, log_met, set_no_fuss, voyage_of }

// Zoe comes every week, Ada comes back after three, and Mo never comes.
fn landed() -> Voyage {
  var voyage = voyage_of(["Zoe", "Mo", "Ada"])
  log_met(edit voyage, 0, [0, 2])
  for number in [7, 14] { log_met(edit voyage, number, [0]) }
  log_met(edit voyage, 21, [0])
  voyage.check_in(day(21), 2, false, day(21))
  log_met(edit voyage, 28, [0])
  expect voyage.go_ashore(day(30))
  voyage
}

test "a postcard recalls who took part and who came back, in alphabetical order" {
  expect of_leg(landed(), 0) == Postcard {
    leg: 0,
    postmark: day(28),
    miles: 18,
    miles_to_spare: 2,
    mentions: [
      Mention { member: 2, name: "Ada", occasions: [:first_session, :came_back] },
      Mention { member: 0, name: "Zoe", occasions: [:first_session] },
    ],
    horizon: [],
  }
}

test "later sessions, and leaving the class, don't change a postcard" {
  var voyage = landed()
  voyage.set_listed(2, false)
  for number in 35..45 { log_met(edit voyage, number, [0, 1]) }
  expect of_leg(voyage, 0) == of_leg(landed(), 0)
  expect voyage.go_ashore(day(45))
  expect of_leg(voyage, 1).mentions == [
    Mention { member: 1, name: "Mo", occasions: [:first_session, :sessions(10)] },
    Mention { member: 0, name: "Zoe", occasions: [:sessions(10)] },
  ]
}

test "names that sort alike stay in the order of joining, whoever came more" {
  var voyage = voyage_of(["Renée", "Renee"])
  keener = each(0, 1)
  for number in 0..3 { log_met(edit voyage, number, [keener]) }
  log_met(edit voyage, 3, [1 - keener])
  expect voyage.go_ashore(day(3))
  expect of_leg(voyage, 0).mentions.map(it => it.name) == ["Renée", "Renee"]
}

test "a session's news is only that day's" {
  expect names_with(mentions_on(landed(), day(21)), :came_back) == ["Ada"]
  expect mentions_on(landed(), day(28)) == [Mention { member: 0, name: "Zoe", occasions: [] }]
}

// Zoe and Ada come to seven sessions on the first leg, and only Zoe to one on the second.
fn nearly_ten() -> Voyage {
  var voyage = voyage_of(["Zoe", "Ada"])
  for number in 0..7 { log_met(edit voyage, number * 2, [0, 1]) }
  expect voyage.go_ashore(day(12))
  for number in 2..22 { voyage.add_member("Visitor {number}", "Float") }
  log_met(edit voyage, 14, voyage.crew.ids().filter(id => id != 1))
  expect voyage.go_ashore(day(14))
  voyage
}

const ada_nears_ten = Notice { member: 1, name: "Ada", milestone: 10 }
const zoe_nears_ten = Notice { member: 0, name: "Zoe", milestone: 10 }

test "the horizon counts earlier legs' sessions, and names nobody who was away for this one" {
  expect of_leg(nearly_ten(), 0).horizon == [ada_nears_ten, zoe_nears_ten]
  expect of_leg(nearly_ten(), 1).horizon == [zoe_nears_ten]
}

test "No fuss takes a member off the horizon, and leaving the list doesn't" {
  var voyage = nearly_ten()
  set_no_fuss(edit voyage, 0, true)
  voyage.set_listed(1, false)
  expect of_leg(voyage, 0).horizon == [ada_nears_ten]
}

test "the horizon counts a session by its day, whichever leg it's on" {
  var voyage = voyage_of(["Zoe"])
  for number in 1..=6 { log_met(edit voyage, number, [0]) }
  expect voyage.go_ashore(day(6)) and of_leg(voyage, 0).horizon.is_empty()

  // The clock has been put back, so this goes on the leg being sailed.
  log_met(edit voyage, 0, [0])
  expect voyage.days_on(1) == [day(0)] and of_leg(voyage, 0).horizon == [zoe_nears_ten]
}
