// An invented class, for a visitor to try. Its voyage is made by the same rules as a real one.
import random
import time { Date }
import ./voyage { Voyage }

const members: List<(Text, Text)> = [
  ("Dot", "Get into the water"),
  ("Arthur", "Swim twenty lengths"),
  ("Beryl", "Walk two widths"),
  ("Clive", "Do the whole class"),
  ("Edna", "Float for a minute"),
  ("Farida", "Use the heavier weights"),
  ("Gwen", "Let go of the rail"),
  ("Hiroshi", "Tread water for five minutes"),
  ("Ivy", "Keep moving for ten minutes"),
  ("Joyce", "Do the whole class"),
  ("Len", "Do the arm exercises"),
  ("Winston", "Walk six widths"),
]

const sessions_held = 29

// Whether a member is away on the day that's this many days ago. Dot is due back today.
table is_away(name: Str, days_ago: Int) -> Bool {
  "Dot"     | 0..=22   => true
  "Len"     | 35..=62  => true
  "Winston" | 48..=999 => true
  _         | _        => false
}

table proud_moment(name: Str, days_ago: Int) -> Str? {
  "Edna" | 7  => "Floated with my eyes shut"
  "Gwen" | 10 => "Crossed the shallow end without the rail"
  "Len"  | 14 => "Put my own socks on afterwards"
  "Dot"  | 28 => "Managed the steps"
  _      | _  => none
}

// The class has met twice a week, and is a few taps from an island.
pub fn voyage_until(today: Date) -> Voyage {
  var voyage = Voyage(), rng = random.new(1)
  for (name, target) in members {
    voyage.add_member(name, target) catch _ { panic("the sample's crew breaks the rules") }
  }

  for session in reverse 1..=sessions_held {
    days_ago = session * 7 / 2
    day = today.plus_days(-days_ago) else panic("the clock is out of range")
    voyage.set_sail(2, day)
    for id, (name, _) in members {
      if is_away(name, days_ago) or not rng.chance(0.8) { continue }
      voyage.check_in(day, id, rng.chance(0.7), day) catch _ { panic("a first answer was refused") }
      words = proud_moment(name, days_ago) else continue
      voyage.set_moment(day, id, words) catch _ { panic("the sample's moment was refused") }
    }

    _ = voyage.go_ashore(day)
  }

  voyage
}
