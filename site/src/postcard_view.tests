import json
import test_tabs { BrowserTab, css, open_tab }
import time { Date }
import ./helpers { day, open_with }
import ./postcard { Mention }
import ./voyage { Voyage }

with test_tabs

type Turnout = away | tried | met | met_new_target
type Gap = Int where 1 <= it <= 12
data Meeting { days_later: Gap, turnout: [Turnout; 4] }
type Term = List<Meeting> where it.size <= 12

const regulars: List<Text> = ["Zoe", "Ada", "Mo", "Bert"]

// Everyone comes, then Ada and Mo miss three weeks, and then Bert stays away for a whole leg. With
// these after it, any term has landfalls, returns and absences.
fn usual_meetings() -> List<Meeting> {
  var meetings: List<Meeting> = [Meeting { days_later: 7, turnout: [:met, :tried, :met, :met] }]
  for _ in 0..2 {
    meetings.push(Meeting { days_later: 7, turnout: [:met, :away, :away, :tried] })
  }

  for _ in 0..10 {
    meetings.push(Meeting { days_later: 7, turnout: [:met, :met, :tried, :away] })
  }

  meetings
}

// The bystanders join first, and never come. They go on the list after the boat has sailed, since
// the first leg's length is set by the size of the list.
fn voyage_after(term: [Meeting], bystanders: [Str], target: fn(Size, Int) -> Text) -> Voyage {
  var voyage = Voyage(), number = -300
  for id, name in bystanders {
    voyage.add_member(name, "Watch")
    voyage.set_listed(id, false)
  }

  for who, name in regulars { voyage.add_member(name, target(who, number)) }
  voyage.set_sail(1, day(number))
  for id in 0..bystanders.size { voyage.set_listed(id, id % 2 == 0) }
  for meeting in term + usual_meetings() {
    number += meeting.days_later
    for who, turnout in meeting.turnout {
      id = bystanders.size + who
      if turnout == :met_new_target {
        voyage.revise_member(id, regulars[who], target(who, number), false)
      }

      if turnout != :away {
        _ = voyage.answer(day(number), id, turnout != :tried, day(number))
      }
    }
  }

  voyage
}

// The text of a leg's postcard, and how many dolphins it has.
fn read_postcard(tab: BrowserTab, voyage: Voyage, leg: Size) -> (List<Text>, Int) {
  tab.store(:unsent, "class-voyage", json.encode(voyage))
  tab.click("Postcard from {atlas.island(leg).name}")
  seen = (tab.texts(css("dialog")), tab.count(css("dialog .dolphin")))
  tab.click("Close")
  seen
}

test "postcards read the same whatever the targets say, and whoever has never come" (
  term: Term,
  pick: u8,
) {
  set_time_limit(180s)
  modest = voyage_after(term, [], (_, number) => "Float {number}")
  mixed = voyage_after(
    term,
    ["Abe", "Nell", "Zygmunt"],
    (who, number) => "Swim {who * 40} lengths by {-number}",
  )
  leg = Int(pick) % modest.leg()
  tab = open_tab("/?screen=postcards")
  expect read_postcard(tab, modest, leg) == read_postcard(tab, mixed, leg)
}

fn in_words(mentions: [Mention]) -> Text {
  var words = ""
  for at, mention in mentions {
    if at > 0 {
      words.add(if at == mentions.size - 1 { " and " } else { ", " })
    }

    words.add(mention.name)
  }

  words
}

// All that a postcard may say about people, written without the page's own wording.
fn lines_about_people(card: Postcard) -> List<Text> {
  var lines: List<Text> = ["Aboard: {in_words(card.mentions)}."]
  returners = card.mentions.filter(it => it.occasions.has(:came_back))
  if not returners.is_empty() { lines.push("Welcome back, {in_words(returners)}!") }
  newcomers = card.mentions.filter(it => it.occasions.has(:first_session))
  if card.leg > 0 and not newcomers.is_empty() {
    lines.push("Welcome aboard, {in_words(newcomers)}!")
  }

  var cheers = List<Text>()
  for occasion in card.mentions.flat_map(it => it.occasions) {
    who = in_words(card.mentions.filter(it => it.occasions.has(occasion)))
    cheer = match occasion {
      :sessions(count) => "{who} came to their {count}th session."
      :target_reached => "{who} reached a personal target."
      else => continue
    }

    if not cheers.has(cheer) { cheers.push(cheer) }
  }

  if not cheers.is_empty() { lines.push("Three cheers: {cheers.join(" ")}") }
  lines
}

fn postmark(date: Date) -> Text {
  months = "Jan Feb Mar Apr May Jun Jul Aug Sep Oct Nov Dec".words().list()
  "{months[date.month - 1]} {date.day}, {date.year}"
}

test "a postcard has these sentences, and not a word more" (term: Term, pick: u8) {
  set_time_limit(180s)
  voyage = voyage_after(term, ["Nell"], (_, number) => "Float {number}")
  tab = open_with(voyage, "/?screen=postcards")
  leg = Int(pick) % voyage.leg()
  card = postcard.of_leg(voyage, leg)
  place = atlas.island(leg)
  spare = if card.miles_to_spare == 0 {
    ""
  } else {
    ", and arrived with {card.miles_to_spare} to spare"
  }

  story = "Together we sailed {card.miles} miles from {atlas.origin(leg).name}{spare}. {place.lore}"
  message = ["Dear all,", story] + lines_about_people(card) + ["With love from the whole crew"]
  front = "Greetings from {place.name} Landfall {leg + 1} {postmark(card.landed_on)}"

  tab.click("Postcard from {place.name}")
  expect tab.texts(css(".message > p")) == message
  expect tab.texts(css(".postcard")) == ["{front} {message.join(" ")}"]
}
