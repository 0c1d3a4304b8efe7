import json
import test_tabs { BrowserTab, css, role }
import ./fixtures { day, log_met, voyage_of }
import ./page_steps { answer, ask, open_moment, open_with, undo, wait_out_bounce, write_moment }
import ./voyage { Voyage }

with test_tabs

// Ada and Bert came last week, and Bert has checked in today.
fn with_bert_in() -> Voyage {
  var voyage = voyage_of(["Ada", "Bert", "Cy"])
  log_met(edit voyage, -7, [0, 1])
  log_met(edit voyage, 0, [1])
  voyage
}

fn moment_in_form(tab: BrowserTab, name: Str) -> Text {
  open_moment(tab, name)
  words = tab.value("My proud moment")
  tab.click("Cancel")
  words
}

test "only someone who has checked in can write a moment" {
  tab = open_with(with_bert_in())
  for name in ["Ada", "Bert"] {
    ask(tab, name)
    expect tab.is_visible("My proud moment") == (name == "Bert")
    tab.click("Cancel")
  }
}

test "a moment is saved, survives a change of answer, and goes with its check-in" {
  tab = open_with(with_bert_in())
  write_moment(tab, "Bert", "  Managed   the steps ")
  answer(tab, "Bert", false)
  tab.reload()
  expect moment_in_form(tab, "Bert") == "Managed the steps"
  undo(tab, "Bert")
  answer(tab, "Bert", true)
  expect moment_in_form(tab, "Bert") == ""
}

test "a long moment is refused with the reason, and a blank removes the old one" {
  tab = open_with(with_bert_in())
  write_moment(tab, "Bert", "é".repeat(80))
  write_moment(tab, "Bert", "é".repeat(81))
  expect tab.texts(role(:alert)) == ["Please shorten the moment to 80 letters."]
  expect tab.value("My proud moment") == "é".repeat(81)
  tab.click("Cancel")
  expect moment_in_form(tab, "Bert") == "é".repeat(80)
  write_moment(tab, "Bert", "  ")
  expect tab.stored(:unsent, "class-voyage") == json.encode(with_bert_in())
}

test "a moment in the Logbook belongs to that day's check-in" {
  tab = open_with(with_bert_in(), "/?screen=logbook")
  tab.click("Open Feb 22, 2027")
  write_moment(tab, "Bert", "Floated")
  expect moment_in_form(tab, "Bert") == "Floated" and moment_in_form(tab, "Ada") == ""
  for target in ["Done", "Today"] { tab.click(target) }
  expect moment_in_form(tab, "Bert") == ""
}

test "no screen that the class sees is any different for a moment" {
  var voyage = with_bert_in()
  for number in [-14, -21] { log_met(edit voyage, number, [0, 1]) }
  expect voyage.go_ashore(day(0))
  seen = ["Managed the steps", ""].map(words => {
    tab = open_with(voyage)
    write_moment(tab, "Bert", words)
    var screens: List<Text> = [tab.screen()]
    for target in [
      "Bert",
      "Cancel",
      "Chart",
      "Crew",
      "Logbook",
      "Open Mar 1, 2027",
      "Done",
      "Postcards",
      "Postcard from Lantern Rock",
    ] {
      tab.click(target)
      wait_out_bounce()
      screens.push(tab.screen())
    }

    screens
  })

  expect seen[0] == seen[1]
}

// What another tab may do while this one has Bert's form open.
type Meanwhile = undone | other_moment | other_crew | smaller_crew | other_answer | ada_came

fn after(meanwhile: Meanwhile) -> Voyage {
  var voyage = with_bert_in()
  match meanwhile {
    :undone => voyage.take_back(day(0), 1)
    :other_moment => voyage.set_moment(day(0), 1, "Let go of the rail")
    :other_crew => voyage.revise_member(1, "Dot", "Keep moving", false)
    :smaller_crew => voyage = voyage_of(["Ada"])
    :other_answer => voyage.check_in(day(0), 1, false, day(0))
    :ada_came => log_met(edit voyage, 0, [0])
  }

  voyage
}

test "a form only changes the moment that it showed, and keeps another tab's work" {
  tab = open_with(with_bert_in())
  open_moment(tab, "Bert")
  tab.type("My proud moment", "Floated")
  meanwhile = each(Meanwhile.all)
  var wanted = after(meanwhile)
  tab.store(:unsent, "class-voyage", json.encode(wanted))
  if meanwhile is :other_answer | :ada_came {
    tab.click("Save")
    wanted.set_moment(day(0), 1, "Floated")
  }

  expect tab.count(css("dialog")) == 0
  expect tab.stored(:unsent, "class-voyage") == json.encode(wanted)
}

test "a moment isn't kept for a check-in that was undone without this tab hearing of it" {
  tab = open_with(with_bert_in())
  open_moment(tab, "Bert")
  tab.type("My proud moment", "Floated")
  tab.store(:unsent, "class-voyage", json.encode(after(:undone)), is_heard: false)
  tab.click("Save")
  expect tab.count(css("dialog")) == 0
  expect tab.stored(:unsent, "class-voyage") == json.encode(after(:undone))
}
