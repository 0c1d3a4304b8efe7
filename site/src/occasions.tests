import ./fixtures { day }
import ./logbook { CheckIn }

const tried = CheckIn { target: "Float", is_met: false }

// Member 0 comes on `own_days`, and someone else on `class_days`.
fn occasions_of(own_days: [Int], class_days: [Int]) -> List<Occasion> {
  var logbook = Logbook()
  for number in own_days { logbook.record(day(number), 0, tried, 0) }
  for number in class_days { logbook.record(day(number), 1, tried, 0) }
  history(logbook, 0).map(it => it.occasion)
}

test "a return is after more than two weeks, and two sessions" {
  expect occasions_of([0, 15], [3, 7]) == [:first_session, :came_back]
  expect occasions_of([15, 0], [7, 3]) == [:first_session, :came_back]
  expect occasions_of([0, 14], [3, 7, 10]) == [:first_session]
  expect occasions_of([0, 15], [7]) == [:first_session]
}

test "a closed pool makes nobody a returner, and nor does joining late" {
  expect occasions_of([0, 60], [0, 60]) == [:first_session]
  expect occasions_of([30], [0, 7, 14]) == [:first_session]
  expect occasions_of([0, 10, 60], [3, 7]) == [:first_session]
  expect occasions_of([], [0, 7]) == []
}

test "the 10th session is a milestone, and so is every 25th" {
  days = List.filled_by(60, number => number)
  expect occasions_of(days, []) == [:first_session, :sessions(10), :sessions(25), :sessions(50)]
}

test "each target is celebrated the first time that it's met, even an easier one" {
  var logbook = Logbook()
  answers = [("Swim", false), ("Swim", true), ("swim", true), ("Float", true), ("Swim", true)]
  for number, (target, is_met) in answers {
    logbook.record(day(number), 0, CheckIn { target, is_met }, 0)
  }

  expect history(logbook, 0).map(it => it.day) == [day(0), day(1), day(3)]
  expect on_days(logbook, 0, [day(1), day(2), day(3)]) == [:target_reached]
  expect on_days(logbook, 0, [day(2), day(4)]) == []
}

test "a first session doesn't say whether the target was met" {
  var logbook = Logbook()
  for number in [0, 1] {
    logbook.record(day(number), 0, CheckIn { ..tried, is_met: true }, 0)
  }

  expect history(logbook, 0) == [Dated { day: day(0), occasion: :first_session }]
}

test "a milestone is on the horizon from three sessions before it, until it's reached" {
  var logbook = Logbook()
  for number in 1..=101 { logbook.record(day(number), 0, tried, 0) }
  var found = List<(Int, Int)>()
  for number in 0..=101 {
    found.push((number, nearing(logbook, 0, day(number)) else continue))
  }

  expect found == [
    (7, 10), (8, 10), (9, 10),
    (22, 25), (23, 25), (24, 25),
    (47, 50), (48, 50), (49, 50),
    (72, 75), (73, 75), (74, 75),
    (97, 100), (98, 100), (99, 100),
  ]
  expect nearing(logbook, 1, day(9)) is none
}
