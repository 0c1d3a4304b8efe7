// Sentences that more than one screen uses, or that have several cases.
import unicode
import ./atlas
import ./occasions { Occasion }
import ./postcard { Mention, Notice, Postcard }
import ./voyage { Voyage }

pub fn miles(count: Int) -> Text { count.with_noun("mile", "miles") }

pub fn names(all: [Text]) -> Text {
  last = all.last() else return ""
  if all.size == 1 { last } else { "{all[..all.size - 1].join(", ")} and {last}" }
}

// A name may end in a full stop of its own, as "Margaret T." does, and so may a date.
pub fn full_stop(words: Str) -> Text {
  if unicode.trim(words).ends_with(".") { words } else { "{words}." }
}

pub table time_to_go(weeks: Int) -> Text {
  0    => "Nearly there!"
  1    => "About a week away, at our pace."
  else => "About {weeks} weeks away, at our pace."
}

// What's said about an occasion on the day. Every milestone is a multiple of five, so "th" suits.
pub fn cheer(name: Str, occasion: Occasion) -> Text {
  match occasion {
    :first_session => "Welcome aboard, {name}!"
    :came_back => "Welcome back, {name}! It's lovely to see you."
    :target_reached => "{name} has reached a personal target!"
    :sessions(count) => "It's {name}'s {count}th session!"
  }
}

// People who share a milestone share a sentence. The sentences follow the order of the names, and
// not the size of the milestones.
pub fn milestones(mentions: [Mention]) -> List<Text> {
  var sharing = Map<Text, List<Text>>()
  for mention in mentions {
    for occasion in mention.occasions {
      sharing.get_or_insert(deed(occasion) else continue, []).push(mention.name)
    }
  }

  sharing.map((what, who) => "{names(who)} {what}.")
}

fn deed(occasion: Occasion) -> Text? {
  match occasion {
    :sessions(count) => "came to their {count}th session"
    :target_reached => "reached a personal target"
    :first_session | :came_back => none
  }
}

// These sentences are shared and ordered as those of `milestones` are.
pub fn horizon(notices: [Notice]) -> List<Text> {
  var sharing = Map<Int, List<Text>>()
  for notice in notices {
    sharing.get_or_insert(notice.milestone, []).push(notice.name)
  }

  sharing.map((count, who) => {
    verb = if who.size == 1 { "is" } else { "are" }
    "{names(who)} {verb} nearing their {count}th session."
  })
}

pub fn story(card: Postcard) -> Text {
  spare = if card.miles_to_spare > 0 {
    ", and arrived with {card.miles_to_spare} to spare"
  } else {
    ""
  }

  sailed = "Together we sailed {miles(card.miles)} from {atlas.origin(card.leg).name}{spare}."
  if not atlas.is_far_shore(card.leg) { return sailed }
  "We have crossed the {atlas.ocean_name(atlas.ocean_of(card.leg))}! {sailed}"
}

// Why the island at the end of a leg is where it is. This isn't for the first leg.
pub fn announcement(voyage: Voyage, leg: Size) -> Text {
  placed = "We've been sailing {miles(voyage.islands[leg].pace)} a week, so it's {miles(voyage.leg_length(leg))} on."
  head_start = voyage.head_start(leg)
  if head_start == 0 { placed } else { "{placed} We start with {head_start} carried over." }
}

expect [names([]), names(["Ada"]), names(["Ada", "Bo", "Cy"])] == ["", "Ada", "Ada, Bo and Cy"]

test "milestones are shared, and aren't in order of size" {
  earned: List<(Text, List<Occasion>)> = [
    ("Ada", [:came_back, :sessions(25)]),
    ("Bo", [:sessions(100), :target_reached]),
    ("Cy", [:sessions(10)]),
    ("Dot", [:sessions(25)]),
  ]
  expect milestones(earned.map(((name, occasions)) => Mention { member: 0, name, occasions })) == [
    "Ada and Dot came to their 25th session.",
    "Bo came to their 100th session.",
    "Bo reached a personal target.",
    "Cy came to their 10th session.",
  ]
}
