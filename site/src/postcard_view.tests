import json
import test_tabs { BrowserTab, css, open_tab }
import time { Date }
import ./fixtures { day, log_not_met, set_no_fuss, voyage_of }
import ./page_steps {
  SeenCard, answer, answer_on, copy_to_other_browser, member_cards, open_day, open_with,
  read_postcard, rename, reopen, switch_no_fuss, undo,
}
import ./postcard { Mention }
import ./voyage { Voyage }

with test_tabs

type Turnout = away | tried | met | met_new_target
type Gap = Int where 1 <= it <= 12
data Meeting { days_later: Gap, turnout: [Turnout; 4] }
type Term = List<Meeting> where it.size <= 12

const regulars: List<Text> = ["Zoe", "Ada", "Mo", "Bert"]

// Everyone comes, then Ada and Mo miss three weeks, and then Bert stays away for a whole leg. With
// these after it, any term has landfalls, returns and absences.
fn usual_meetings() -> List<Meeting> {
  var meetings: List<Meeting> = [Meeting { days_later: 7, turnout: [:met, :tried, :met, :met] }]
  for _ in 0..2 {
    meetings.push(Meeting { days_later: 7, turnout: [:met, :away, :away, :tried] })
  }

  for _ in 0..10 {
    meetings.push(Meeting { days_later: 7, turnout: [:met, :met, :tried, :away] })
  }

  meetings
}

// The bystanders join first, and never come. They go on the list after the boat has sailed, since
// the first leg's length is set by the size of the list.
fn voyage_after(term: [Meeting], bystanders: [Str], target: fn(Size, Int) -> Text) -> Voyage {
  var voyage = Voyage(), number = -300
  for id, name in bystanders {
    voyage.add_member(name, "Watch")
    voyage.set_listed(id, false)
  }

  for who, name in regulars { voyage.add_member(name, target(who, number)) }
  voyage.set_sail(1, day(number))
  for id in 0..bystanders.size { voyage.set_listed(id, id % 2 == 0) }
  for meeting in term + usual_meetings() {
    number += meeting.days_later
    for who, turnout in meeting.turnout {
      id = bystanders.size + who
      if turnout == :met_new_target {
        voyage.revise_member(id, regulars[who], target(who, number), false)
      }

      if turnout != :away {
        _ = voyage.land_if_due_and_check_in(day(number), id, turnout != :tried, day(number))
      }
    }
  }

  voyage
}

test "postcards read the same whatever the targets say, and whoever has never come" (
  term: Term,
  pick: u8,
) {
  set_time_limit(180s)
  modest = voyage_after(term, [], (_, number) => "Float {number}")
  mixed = voyage_after(
    term,
    ["Abe", "Nell", "Zygmunt"],
    (who, number) => "Swim {who * 40} lengths by {-number}",
  )
  leg = Int(pick) % modest.leg()
  tab = open_tab("/")
  seen = [modest, mixed].map(voyage => {
    tab.store(:unsent, "class-voyage", json.encode(voyage))
    read_postcard(tab, atlas.island(leg).name, parts: "dialog")
  })

  expect seen[0] == seen[1]
}

fn in_words(mentions: [Mention]) -> Text {
  var words = ""
  for at, mention in mentions {
    if at > 0 {
      words.add(if at == mentions.size - 1 { " and " } else { ", " })
    }

    words.add(mention.name)
  }

  words
}

// All that a postcard may say about people, written without the page's own wording.
fn lines_about_people(card: Postcard) -> List<Text> {
  var lines: List<Text> = ["Aboard: {in_words(card.mentions)}."]
  returners = card.mentions.filter(it => it.occasions.has(:came_back))
  if not returners.is_empty() { lines.push("Welcome back, {in_words(returners)}!") }
  newcomers = card.mentions.filter(it => it.occasions.has(:first_session))
  if card.leg > 0 and not newcomers.is_empty() {
    lines.push("Welcome aboard, {in_words(newcomers)}!")
  }

  var cheers = List<Text>()
  for occasion in card.mentions.flat_map(it => it.occasions) {
    who = in_words(card.mentions.filter(it => it.occasions.has(occasion)))
    cheer = match occasion {
      :sessions(count) => "{who} came to their {count}th session."
      :target_reached => "{who} reached a personal target."
      else => continue
    }

    if not cheers.has(cheer) { cheers.push(cheer) }
  }

  if not cheers.is_empty() { lines.push("Three cheers: {cheers.join(" ")}") }
  lines
}

// The notice, from README.md's words and the logbook alone. It has no line if there's nobody to
// name.
fn horizon_lines(voyage: Voyage, leg: Size) -> List<Text> {
  sessions = voyage.logbook.sessions
  last_of_leg = sessions.keys().filter(date => sessions[date].leg == leg).max() else return []
  var nearing = List<(Int, Mention)>()
  for id, member in voyage.crew.members {
    visits = sessions.keys().filter(date => sessions[date].check_ins.has(id))
    if member.wants_no_fuss or not visits.any(date => sessions[date].leg == leg) { continue }
    so_far = visits.count(date => date <= last_of_leg)
    next = if so_far < 10 { 10 } else { (so_far / 25 + 1) * 25 }
    if next - so_far <= 3 {
      nearing.push((next, Mention { member: id, name: member.name, occasions: [] }))
    }
  }

  nearing.sort_by(it => it.1.name[..])
  var sentences = List<Text>()
  for (next, _) in nearing {
    who = nearing.filter(it => it.0 == next).map(it => it.1)
    sentence =
      "{in_words(who)} {if who.size > 1 { "are" } else { "is" }} nearing their {next}th session."
    if not sentences.has(sentence) { sentences.push(sentence) }
  }

  if sentences.is_empty() { [] } else { ["On the horizon: {sentences.join(" ")}"] }
}

fn in_short(date: Date) -> Text {
  months = "Jan Feb Mar Apr May Jun Jul Aug Sep Oct Nov Dec".words().list()
  "{months[date.month - 1]} {date.day}, {date.year}"
}

test "a postcard has these sentences, and not a word more" (term: Term, pick: u8) {
  set_time_limit(180s)
  voyage = voyage_after(term, ["Nell"], (_, number) => "Float {number}")
  tab = open_with(voyage, "/?screen=postcards")
  leg = Int(pick) % voyage.leg()
  card = postcard.of_leg(voyage, leg)
  place = atlas.island(leg)
  spare = if card.miles_to_spare == 0 {
    ""
  } else {
    ", and arrived with {card.miles_to_spare} to spare"
  }

  story = "Together we sailed {card.miles} miles from {atlas.origin(leg).name}{spare}. {place.lore}"
  message = ["Dear all,", story]
    + lines_about_people(card)
    + horizon_lines(voyage, leg)
    + ["With love from the whole crew"]
  front = "Greetings from {place.name} Landfall {leg + 1} {in_short(card.postmark)}"

  tab.click("Postcard from {place.name}")
  expect tab.texts(css(".message > p")) == message
  expect tab.texts(css(".postcard")) == ["{front} {message.join(" ")}"]
}

// Some members ask for no fuss, some leave the list, and every third check-in gets a moment.
fn with_private_lives(take voyage: Voyage, choices: u8) -> Voyage {
  for id in voyage.crew.ids() {
    set_no_fuss(edit voyage, id, (choices >> id) & 1 == 1)
    voyage.set_listed(id, (choices >> (7 - id)) & 1 == 0)
  }

  for at, date in voyage.logbook.days() {
    for id in voyage.crew.ids() {
      if (at + id) % 3 == 0 and voyage.logbook.check_in_of(date, id) is not none {
        voyage.set_moment(date, id, "Secret {id} of {at}")
      }
    }
  }

  voyage
}

fn in_full(date: Date) -> Text {
  months = "January February March April May June July August September October November December"
  "{months.words().list()[date.month - 1]} {date.day}, {date.year}"
}

// A member's lines, from README.md's words and the logbook alone. It's none if they have no card.
fn own_lines(voyage: Voyage, leg: Size, id: Size) -> List<Text>? {
  sessions = voyage.logbook.sessions
  held = sessions.keys().sorted()
  visits = held.filter(date => sessions[date].check_ins.has(id))
  first = try visits.first()
  last_of_leg = try held.last_where(date => sessions[date].leg == leg)
  is_aboard = visits.any(date => sessions[date].leg == leg)
  if not is_aboard and not (voyage.crew.members[id].is_listed and first <= last_of_leg) {
    return none
  }

  var lines: List<(Int, Text)> = [(1, "You've been part of the crew since {in_full(first)}.")]
  for at, date in visits {
    if sessions[date].leg != leg { continue }
    check_in = sessions[date].check_ins[id]
    if check_in.moment is some(words) { lines.push((6, "{in_full(date)}: “{words}”")) }
    if at == 0 {
      if leg > 0 { lines.push((2, "Welcome aboard!")) }
      continue
    }

    is_back = date.day_number() - visits[at - 1].day_number() > 14
      and held.count(other => visits[at - 1] < other < date) >= 2
    if is_back and not lines.any(it => it.0 == 3) { lines.push((3, "Welcome back!")) }
    if at + 1 is 10 | 25 { lines.push((4, "You came to your {at + 1}th session.")) }
    was_met = visits[..at]
      .map(other => sessions[other].check_ins[id])
      .any(it => it.is_met and it.target == check_in.target)
    if check_in.is_met and not was_met {
      lines.push((5, "You reached your target: “{check_in.target}”"))
    }
  }

  lines.sorted_by(it => it.0).map(it => it.1)
}

test "each member's card has their own lines, and not a word more" (
  term: Term,
  pick: u8,
  choices: u8,
) {
  set_time_limit(180s)
  voyage = with_private_lives(
    voyage_after(term, ["Nell"], (who, number) => "Float {who} by {number}"),
    choices,
  )
  leg = Int(pick) % voyage.leg()
  island = atlas.island(leg).name
  tab = open_with(voyage, "/?screen=postcards")
  tab.click("Postcard from {island}")
  opening = tab.texts(css(".story"))

  // The class's card has no moment, and singles out nobody who asked for no fuss.
  expect not tab.has_text(css("dialog"), "Secret")
  for line in tab.texts(css(".returns, .newcomers, .milestones, .horizon")) {
    expect voyage.crew.members.all(it => not it.wants_no_fuss or not line.contains(it.name))
  }

  expect tab.texts(css(".horizon")) == horizon_lines(voyage, leg)

  tab.click("Close")
  var wanted = List<SeenCard>()
  for id in voyage.crew.ids().sorted_by(it => voyage.crew.members[it].name[..]) {
    lines = own_lines(voyage, leg, id) else continue
    wanted.push(SeenCard {
      lines: ["Dear {voyage.crew.members[id].name},"]
        + opening
        + lines
        + ["With love from the whole crew"],
      dolphins: if lines.has("Welcome back!") { 1 } else { 0 },
    })
  }

  expect member_cards(tab, island) == wanted
}

// The class meets on Mondays, Wednesdays and Fridays, and each member comes to this many of the
// latest sessions. Four usually come, so Lantern Rock is at 72 miles.
fn after_sessions(attended: [Int]) -> Voyage {
  var voyage = voyage_of(["Ann", "Bo", "Cy", "Dot", "Eve"], sessions_a_week: 3, usually_come: 4)
  held = attended.max() else panic("nobody is in the class")
  for at in 0..held {
    present = voyage.crew.ids().filter(id => at >= held - attended[id])
    log_not_met(edit voyage, at / 3 * 7 + at % 3 * 2, present)
  }

  voyage
}

// It's March 22, and they've just gone ashore after the class's tenth session.
fn ashore_after_ten() -> BrowserTab {
  tab = reopen(open_with(after_sessions([10, 9, 7, 6, 4])), 21)
  expect tab.is_visible("Monday, March 22, 2027")
  tab.click("Go ashore")
  tab
}

// What follows the salutation, the story and Aboard, up to the signature.
fn cheers_and_notice(tab: BrowserTab) -> List<Text> {
  lines = read_postcard(tab, "Lantern Rock").lines
  lines[3..lines.size - 1]
}

test "only the class's postcard says whose milestone is on the horizon" {
  tab = ashore_after_ten()
  lines = tab.texts(css(".message > p"))
  expect lines[1].starts_with("Together we sailed 72 miles from Handrail Harbour. ")
  expect lines[2..] == [
    "Aboard: Ann, Bo, Cy, Dot and Eve.",
    "Three cheers: Ann came to their 10th session.",
    "On the horizon: Bo and Cy are nearing their 10th session.",
    "With love from the whole crew",
  ]
  tab.click("Sail on")
  expect tab.texts(css(".news li")) == ["It's Ann's 10th session!"]
  cards = member_cards(tab, "Lantern Rock")
  expect cards.size == 5
  for card in cards {
    expect not card.lines.any(line => line.contains("horizon") or line.contains("nearing"))
  }
}

test "the thanks gives no notice of a milestone" {
  tab = reopen(open_with(after_sessions([8, 0, 0, 0, 0])), 21)
  answer(tab, "Ann", false)
  expect tab.texts(css(".toast span")) == ["Thank you, Ann! You moved the boat."]
}

test "the notice follows corrections and changes of name, and no later session changes it" {
  var tab = ashore_after_ten()
  tab.click("Sail on")
  answer_on(tab, "2027-03-05", "Dot", false)
  expect cheers_and_notice(tab) == [
    "Three cheers: Ann came to their 10th session.",
    "On the horizon: Bo, Cy and Dot are nearing their 10th session.",
  ]
  answer_on(tab, "2027-03-01", "Bo", false)
  cheers = "Three cheers: Ann and Bo came to their 10th session."
  expect cheers_and_notice(tab)
    == [cheers, "On the horizon: Cy and Dot are nearing their 10th session."]
  open_day(tab, "2027-03-05")
  undo(tab, "Dot")
  tab.click("Done")
  expect cheers_and_notice(tab) == [cheers, "On the horizon: Cy is nearing their 10th session."]

  card = read_postcard(tab, "Lantern Rock")
  for days_later in [2, 2, 3] {
    tab = reopen(tab, days_later)
    for name in ["Ann", "Bo", "Cy", "Dot", "Eve"] { answer(tab, name, false) }
  }

  expect tab.is_visible("Monday, March 29, 2027")
  expect tab.texts(css(".news li")) == ["It's Cy's 10th session!"]
  expect read_postcard(tab, "Lantern Rock") == card

  rename(tab, "Cy", "Cyril")
  renamed: List<Text> = [cheers, "On the horizon: Cyril is nearing their 10th session."]
  expect cheers_and_notice(tab) == renamed
  tab.reload()
  expect cheers_and_notice(tab) == renamed
  expect cheers_and_notice(copy_to_other_browser(tab)) == renamed
}

test "those nearing one milestone share a sentence, and the sentences follow the names" {
  tab = open_with(after_sessions([23, 8, 49, 22, 21]))
  tab.click("Go ashore")
  expect tab.texts(css(".horizon")) == [
    "On the horizon: Ann and Dot are nearing their 25th session. Bo is nearing their 10th session. Cy is nearing their 50th session.",
  ]
}

test "with nobody near a milestone, there's no notice" {
  var voyage = voyage_of(["Ann", "Bo"])
  for number in [-14, -7, 0] { log_not_met(edit voyage, number, [0, 1]) }
  tab = open_with(voyage)
  tab.click("Go ashore")
  expect tab.texts(css(".aboard")) == ["Aboard: Ann and Bo."]
  expect not tab.has_text(css(".postcard"), "On the horizon")
}

test "the notice leaves out someone for as long as they ask for no fuss" {
  tab = ashore_after_ten()
  tab.click("Sail on")
  cheers = "Three cheers: Ann came to their 10th session."
  switch_no_fuss(tab, "Bo")
  expect cheers_and_notice(tab) == [cheers, "On the horizon: Cy is nearing their 10th session."]
  switch_no_fuss(tab, "Cy")
  expect cheers_and_notice(tab) == [cheers]
  switch_no_fuss(tab, "Bo")
  expect cheers_and_notice(tab) == [cheers, "On the horizon: Bo is nearing their 10th session."]
}

test "Aboard, the horizon, the buttons and the cards have one order, whoever taps first" {
  var voyage = voyage_of(["Zoë", "Zoe", "ann"], target: "Get into the water", sessions_a_week: 3)
  for number in [0, 2, 4, 7, 9, 11, 14, 16, 18] { log_not_met(edit voyage, number, [2, 1, 0]) }
  tab = reopen(open_with(voyage), 18)
  expect tab.texts(css(".names button")) == ["ann", "Zoë", "Zoe"]
  tab.click("Go ashore")
  expect tab.texts(css(".aboard, .horizon")) == [
    "Aboard: ann, Zoë and Zoe.",
    "On the horizon: ann, Zoë and Zoe are nearing their 10th session.",
  ]
  tab.click("Members' cards")
  expect tab.texts(css(".addressees button")) == ["ann", "Zoë", "Zoe"]
}
