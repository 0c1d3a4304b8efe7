// Sentences that more than one screen uses, or that have several cases.
import ./occasions { Occasion }

pub fn miles(count: Int) -> Text { count.with_noun("mile", "miles") }

pub fn names(all: [Text]) -> Text {
  last = all.last() else return ""
  if all.size == 1 { last } else { "{all[..all.size - 1].join(", ")} and {last}" }
}

pub table time_to_go(weeks: Int) -> Text {
  0    => "Nearly there!"
  1    => "About a week away, at our pace."
  else => "About {weeks} weeks away, at our pace."
}

// What's said about an occasion on the day. Every milestone is a multiple of five, so "th" suits.
pub fn cheer(name: Str, occasion: Occasion) -> Text {
  match occasion {
    :first_session => "Welcome aboard, {name}!"
    :came_back => "Welcome back, {name}! It's lovely to see you."
    :target_reached => "{name} has reached a personal target!"
    :sessions(count) => "It's {name}'s {count}th session!"
  }
}

expect [names([]), names(["Ada"]), names(["Ada", "Bo", "Cy"])] == ["", "Ada", "Ada, Bo and Cy"]
