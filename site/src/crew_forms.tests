import json
import test_tabs { css, open_tab, role }
import ./crew { Member }
import ./fixtures { log_met, voyage_of }
import ./page_steps { add_to_crew, ask, open_with, take_off }
import ./voyage { Voyage }

with test_tabs

test "a mistake is explained, and what was typed is kept" {
  tab = open_tab("/")
  add_to_crew(tab, "Ada", " ")
  expect tab.texts(role(:alert)) == ["Please give a target. Any size will do."]
  expect tab.value("Name") == "Ada"
  add_to_crew(tab, "Ada", "Float")
  expect tab.count(role(:alert)) == 0
  add_to_crew(tab, "ada", "Float")
  expect tab.has_text(role(:alert), "There's already someone called Ada.")
  expect tab.texts(css(".crew b")) == ["Ada"]
}

test "a member can be renamed, taken off the list and put back" {
  tab = open_tab("/")
  add_to_crew(tab, "Adda", "Float")
  tab.click("Change Adda")
  tab.type("Name on the button", "Nobody")
  tab.click("Cancel")
  tab.click("Change Adda")
  expect tab.value("Name on the button") == "Adda"
  tab.type("Name on the button", "Ada")
  tab.click("Save")
  take_off(tab, "Ada")
  expect tab.count(css(".crew li")) == 0 and tab.is_disabled("Set sail")
  tab.click("Off the list")
  tab.click("Put back Ada")
  expect tab.texts(css(".crew b")) == ["Ada"]
}

test "a member's form closes if another tab restores a voyage without them" {
  tab = open_with(voyage_of(["Ada", "Bert"]), "/?screen=crew")
  tab.click("Change Bert")
  tab.store(:unsent, "class-voyage", json.encode(voyage_of(["Dot"])))
  expect tab.count(css("dialog")) == 0 and tab.texts(css(".crew b")) == ["Dot"]
}

test "a form that was opened for Bert can't rename Cy, who has his place in a restored voyage" {
  tab = open_with(voyage_of(["Ada", "Bert"]), "/?screen=crew")
  tab.click("Change Bert")
  tab.store(:unsent, "class-voyage", json.encode(voyage_of(["Ada", "Cy"])))
  if tab.count(css("dialog")) > 0 { tab.click("Save") }
  expect tab.texts(css(".crew b")) == ["Ada", "Cy"]
}

// What another tab may do while this one has Bert's form open.
type Meanwhile = bert_renamed | new_target | other_crew | smaller_crew | ada_renamed | bert_came

fn after(meanwhile: Meanwhile) -> Voyage {
  var voyage = voyage_of(["Ada", "Bert"])
  match meanwhile {
    :bert_renamed => voyage.revise_member(1, "Albert", "Keep moving", false)
    :new_target => voyage.revise_member(1, "Bert", "Swim a length", false)
    :other_crew => voyage = voyage_of(["Bert", "Cy"])
    :smaller_crew => voyage = voyage_of(["Ada"])
    :ada_renamed => voyage.revise_member(0, "Adela", "Float", false)
    :bert_came => log_met(edit voyage, 0, [1])
  }

  voyage
}

test "a form only changes the member that it showed, and keeps another tab's work" {
  set_time_limit(120s)
  tab = open_with(voyage_of(["Ada", "Bert"]), each("/?screen=crew", "/"))
  if tab.address() == "/" {
    ask(tab, "Bert")
    tab.click("Change my target")
  } else {
    tab.click("Change Bert")
  }

  tab.type("Name on the button", "Bertie")
  var wanted = after(each(Meanwhile.all))
  tab.store(:unsent, "class-voyage", json.encode(wanted))
  button = each("Save", "Take off the list")
  if tab.count(css("dialog form")) > 0 { tab.click(button) }

  if wanted.crew.members.get(1) == Member { name: "Bert", target: "Keep moving" } {
    if button == "Save" {
      wanted.revise_member(1, "Bertie", "Keep moving", false)
    } else {
      wanted.set_listed(1, false)
    }
  }

  expect tab.stored(:unsent, "class-voyage") == json.encode(wanted)
}

test "a form that has closed doesn't open again for the next person to join" {
  tab = open_with(voyage_of(["Ada", "Bert"]), "/?screen=crew")
  tab.click("Change Bert")
  tab.store(:unsent, "class-voyage", json.encode(voyage_of(["Ada"])))
  add_to_crew(tab, "Cy")
  expect tab.count(css("dialog")) == 0 and tab.texts(css(".crew b")) == ["Ada", "Cy"]
}
