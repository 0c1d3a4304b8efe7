import json
import ./fixtures { day, log_met, set_no_fuss, voyage_of }

// Three members have sailed 20 miles in three weeks, and their island is at mile 18.
fn arrived() -> Voyage {
  var voyage = voyage_of(["Ada", "Bert", "Cy"])
  log_met(edit voyage, 0, [0, 1, 2])
  log_met(edit voyage, 7, [0, 1])
  log_met(edit voyage, 14, [0])
  voyage.check_in(day(14), 1, false, day(14))
  voyage
}

test "the first island is placed once, by the members who are on the list" {
  var voyage = Voyage()
  voyage.set_sail(2, day(0))
  expect not voyage.has_sailed()
  for name in ["Ada", "Bert", "Cy"] { voyage.add_member(name, "Float") }
  voyage.set_listed(2, false)
  voyage.set_sail(2, day(0))
  voyage.set_sail(5, day(1))
  expect voyage.islands == [Island { mile: 24, pace: 8, announced_on: day(0) }]
}

test "going ashore places the next island at the recent pace, and keeps the extra miles" {
  var voyage = arrived()
  expect voyage.go_ashore(day(14))
  expect not voyage.go_ashore(day(14))
  expect voyage.islands.map(it => it.mile) == [18, 39]
  expect voyage.miles_into_leg() == 2 and voyage.miles_to_spare(0) == 2
}

test "a latecomer joins the leg that has just ended, and their miles carry over" {
  var voyage = arrived()
  expect voyage.go_ashore(day(14))
  voyage.check_in(day(14), 2, true, day(14))
  expect voyage.days_on(1) == [] and voyage.miles_to_spare(0) == 5
  expect voyage.islands.map(it => it.mile) == [18, 39]
}

test "a correction can't take the boat back behind a landfall" {
  var voyage = arrived()
  expect voyage.go_ashore(day(14))
  expect voyage.take_back(day(14), 0) fails :behind_landfall
  voyage.take_back(day(14), 1)
  expect voyage.check_in(day(14), 0, false, day(14)) fails :behind_landfall
  expect voyage.logbook.miles() == 18
}

test "a correction to an ended leg comes off the miles that it carried over" {
  var voyage = arrived()
  expect voyage.go_ashore(day(14))
  log_met(edit voyage, 21, [0, 1])
  voyage.check_in(day(0), 0, false, day(0))
  expect voyage.head_start(1) == 1 and voyage.miles_into_leg() == 7

  // The new leg's own miles now make up the shortfall, and nothing is shown as carried.
  voyage.take_back(day(0), 1)
  expect voyage.head_start(1) == 0 and voyage.miles_into_leg() == 4
}

test "only a new and later session goes ashore by itself" {
  var voyage = arrived()
  expect not voyage.go_ashore_before(day(14)) and not voyage.go_ashore_before(day(10))
  expect voyage.go_ashore_before(day(21)) and voyage.leg() == 1
}

test "the answer that takes the class ashore is the first of the next leg" {
  var voyage = arrived()
  expect not voyage.land_if_due_and_check_in(day(14), 2, false, day(14))
  expect voyage.land_if_due_and_check_in(day(21), 0, true, day(21))
    and not voyage.land_if_due_and_check_in(day(21), 1, true, day(21))

  // The pace is that of the three weeks before: 22 miles, so 8 a week.
  expect voyage.islands[1] == Island { mile: 42, pace: 8, announced_on: day(21) }
  expect voyage.days_on(1) == [day(21)] and voyage.miles_into_leg() == 10
}

test "latecomers alone can't make a landfall with nobody on its postcard" {
  var voyage = voyage_of(["Ada"])
  for number in [0, 7] { log_met(edit voyage, number, [0]) }
  expect voyage.go_ashore(day(7))
  for name in ["Bert", "Cy", "Dot"] { voyage.add_member(name, "Float") }
  log_met(edit voyage, 7, [1, 2, 3])
  expect voyage.miles_into_leg() == voyage.leg_length(1) and not voyage.has_arrived()
  expect not voyage.go_ashore_before(day(14))
  log_met(edit voyage, 14, [0])
  expect voyage.has_arrived()
}

test "a corrected answer keeps the target of its day" {
  var voyage = arrived()
  voyage.revise_member(1, "Bert", "Swim a length", false)
  voyage.check_in(day(14), 1, true, day(14))
  expect voyage.logbook.check_in_of(day(14), 1)?.target == "Keep moving"
}

test "an earlier day takes the latest target before it, or the earliest after, or the present" {
  // Ada's visits are entered out of order, and Bert has never come.
  var voyage = voyage_of(["Ada", "Bert"])
  for number in [21, 7, 14] {
    voyage.revise_member(0, "Ada", "From day {number}", false)
    log_met(edit voyage, number, [0])
  }

  voyage.revise_member(0, "Ada", "Swim a length", false)
  (member, number, target): (Size, Int, Text) = each(
    (0, 0, "From day 7"),
    (0, 13, "From day 7"),
    (0, 20, "From day 14"),
    (0, 27, "From day 21"),
    (0, 28, "Swim a length"),
    (0, 365, "Swim a length"),
    (1, 13, "Keep moving"),
  )
  _ = voyage.land_if_due_and_check_in(day(number), member, true, day(28))
  expect voyage.logbook.check_in_of(day(number), member)?.target == target
}

test "a saved voyage reads back, unless it breaks the rules" {
  saved = json.encode(arrived())
  expect json.try_decode<Voyage>(saved) == arrived()
  expect json.try_decode<Voyage>(saved.replace(`"mile":18`, `"mile":0`)) is none
  expect json.try_decode<Voyage>(saved.replace(`"leg":0`, `"leg":1`)) is none
  expect json.try_decode<Voyage>(saved.replace(`[2,`, `[3,`)) is none
}

type Who = Int where 0 <= it <= 1
type When = Int where 0 <= it <= 9
type Step = answer(When, Who, Bool) | take_back(When, Who) | go_ashore(When)

test "the boat is where a plain list of the answers says" (steps: List<Step>) {
  var voyage = voyage_of(["Ada", "Bert"]), answers = Map<(Int, Int), Int>(), landed_at = 0
  for step in steps {
    var wanted = copy answers
    match step {
      :answer(when, who, is_met) => {
        wanted[(when, who)] = if is_met { 3 } else { 2 }
        voyage.check_in(day(when), who, is_met, day(when)) catch _ {}
      }
      :take_back(when, who) => {
        wanted.swap_remove((when, who))
        voyage.take_back(day(when), who) catch _ {}
      }
      :go_ashore(when) => {
        island = voyage.islands[voyage.leg()].mile
        if voyage.go_ashore(day(when)) { landed_at = island }
      }
    }

    if wanted.values().sum() >= landed_at { answers = wanted }
    expect voyage.logbook.miles() == answers.values().sum()
    expect voyage.miles_into_leg() == answers.values().sum() - landed_at
  }
}

test "a late session makes no landfall, even if it's after all of this leg's" {
  // An earlier version put days 1 to 3 on the second leg, and they reach its island.
  var voyage = arrived()
  expect voyage.go_ashore(day(14))
  for number in 1..=3 { log_met(edit voyage, number, [0, 1, 2]) }
  expect voyage.has_arrived() and not voyage.land_if_due_and_check_in(day(10), 0, true, day(21))
  expect voyage.days_on(0) == [day(0), day(7), day(10), day(14)]
  expect voyage.days_on(1) == [day(1), day(2), day(3)] and voyage.leg() == 1
}

test "a saved session keeps its leg when it's added to, whatever its date" {
  var voyage = arrived()
  expect voyage.go_ashore(day(14))
  log_met(edit voyage, 1, [0])
  expect not voyage.land_if_due_and_check_in(day(1), 1, true, day(21))
    and voyage.days_on(1) == [day(1)]
}

test "today's session is on the leg being sailed, even if a postmark is in the future" {
  var voyage = arrived()
  expect voyage.go_ashore(day(10))
  expect not voyage.land_if_due_and_check_in(day(10), 0, true, day(10))
    and voyage.days_on(1) == [day(10)]
}

test "an emptied session goes back on its postcard, unless it was the leg's last" {
  (number, leg) = each((7, 0), (14, 1))
  var voyage = arrived()
  expect voyage.go_ashore(day(14))
  log_met(edit voyage, 21, [0, 1, 2])
  for member in 0..2 { voyage.take_back(day(number), member) }
  expect not voyage.land_if_due_and_check_in(day(number), 0, true, day(21))
  expect voyage.logbook.sessions[day(number)].leg == leg
}

fn moment_of(voyage: Voyage, number: Int, member: MemberId) -> Text? {
  voyage.logbook.check_in_of(day(number), member)?.moment
}

test "a moment is tidied, has up to 80 letters, and is removed by a blank" {
  var voyage = arrived()
  voyage.set_moment(day(7), 1, "\u{a0} Managed \t the\u{200b}steps ")
  expect voyage.set_moment(day(7), 1, "é".repeat(81)) fails :long_moment
  expect voyage.set_moment(day(7), 2, "Wasn't there") fails :not_checked_in
  expect moment_of(voyage, 7, 1) == "Managed the steps"
  expect moment_of(voyage, 0, 1) is none and moment_of(voyage, 7, 0) is none
  voyage.set_moment(day(7), 1, "  {"é".repeat(80)}  ")
  expect moment_of(voyage, 7, 1) == "é".repeat(80)
  voyage.set_moment(day(7), 1, " \u{200b} ")
  expect voyage == arrived()
}

fn take_step(edit voyage: Voyage, step: Step) {
  match step {
    :answer(when, who, is_met) => {
      _ = voyage.land_if_due_and_check_in(day(when), who, is_met, day(9)) catch _ { false }
    }
    :take_back(when, who) => voyage.take_back(day(when), who) catch _ {}
    :go_ashore(when) => _ = voyage.go_ashore(day(when))
  }
}

test "moments and No fuss move neither the boat nor any later island" (steps: List<Step>) {
  var plain = voyage_of(["Ada"])
  plain.add_member("Bert", "Float")
  var proud = copy plain
  for at, step in steps {
    take_step(edit plain, step)
    take_step(edit proud, step)
    set_no_fuss(edit proud, at % 2, at % 3 > 0)
    if step is :answer(when, who, _) { proud.set_moment(day(when), who, "Step {at}") }
    expect proud.islands == plain.islands and proud.logbook.miles() == plain.logbook.miles()
  }
}

type Regulars = Int where 1 <= it <= 4
type WeeksSailed = Int where 4 <= it <= 6

test "a class that keeps up its turnout arrives when it was told, to the nearest week" (
  regulars: Regulars,
  weeks_sailed: WeeksSailed,
  has_tapped_today: Bool,
) {
  var voyage = Voyage()
  for number in 0..12 { voyage.add_member("Member {number}", "Float") }
  voyage.set_sail(2, day(0))
  present = voyage.crew.ids()[..regulars]
  for week in 0..weeks_sailed { log_met(edit voyage, 7 * week, present) }
  if has_tapped_today { log_met(edit voyage, 7 * weeks_sailed, [0]) }

  told = voyage.weeks_to_go(day(7 * weeks_sailed))
  for week in 1..=told { log_met(edit voyage, 7 * (weeks_sailed + week), present) }

  expect 2 * (voyage.logbook.miles() - voyage.islands[0].mile).abs() <= 3 * regulars
}
