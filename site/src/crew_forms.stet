// Adding members, and changing their names, their targets and whether they want a fuss.
import icons { Icon }
import locale
import time { Date }
import ./club
import ./crew { Problem, Target }
import ./form_dialog { FormDialog }
import ./logbook { MemberId }
import ./wording

const ideas: List<Text> = ["Get into the water", "Walk two widths", "Do the whole class"]

fn explain(problem: Problem) -> Text {
  match problem {
    :no_name => "Please give a name."
    :long_name => "Please shorten the name to {crew.max_name_length} letters."
    :no_target => "Please give a target. Any size will do."
    :long_target => "Please shorten the target to {crew.max_target_length} letters."
    :name_taken(other) if other.is_listed => "There's already someone called {wording.full_stop(other.name)} An initial would tell them apart."
    :name_taken(other) =>
      "There's someone called {other.name} under “Off the list”. Put them back, or add an initial."
  }
}

view TargetField(edit target: Text) {
  <label>"Their own target for a session" <input autocomplete="off" value={edit @target}/></label>
  <div class="ideas" role="group" aria-label="Ideas for a target">
    for idea in ideas {
      <button type="button" class="small" on.click={@target = idea}>{idea}</button>
    }
  </div>
}

view NoFussField(edit wants_no_fuss: Bool) {
  <div class="no-fuss">
    <label><input type="checkbox" checked={edit @wants_no_fuss}/>"No fuss, please"</label>
    <small class="muted">"Their welcomes and milestones go only on their own cards."</small>
  </div>
}

// The caller keeps `name`, so that it can tell when someone has been typed in but not added.
pub view NewMemberForm(edit name: Text) {
  var target = ""
  var wants_no_fuss = false
  var refusal: Text? = none

  fn add() {
    club.add_member(@name, @target, @wants_no_fuss) catch problem {
      @refusal = explain(problem)
      return
    }

    (@name, @target, @wants_no_fuss, @refusal) = ("", "", false, none)
    Window.focus("new-name")
  }

  <form class="stack" on.submit={add()} on.input={@refusal = none}>
    <label>"Name" <input id="new-name" autocomplete="off" value={edit @name}/></label>
    <TargetField target={edit @target}/>
    <NoFussField wants_no_fuss={edit @wants_no_fuss}/>
    if @refusal is some(message) { <p class="alert danger" role="alert">{message}</p> }
    <button><Icon name={icons.user_plus}/>"Add to the crew"</button>
  </form>
}

pub view MemberDialog(id: MemberId, on.close) {
  var shown = club.voyage.crew.members[id]
  var name = @shown.name
  var target = @shown.target
  var wants_no_fuss = @shown.wants_no_fuss
  var refusal: Text? = none

  // Another tab may change this member, or restore a voyage that has someone else in their place.
  task close_when_out_of_date {
    run while club.voyage.crew.members.get(id) != @shown

    on.close()
  }

  fn save() {
    club.revise_member(id, @name, @target, @wants_no_fuss) catch problem {
      @refusal = explain(problem)
      return
    }

    on.close()
  }

  fn take_off() {
    club.set_listed(id, false)
    on.close()
  }

  <FormDialog
    label="Change a member"
    refusal={edit @refusal}
    on.save={save()}
    on.close={on.close()}
  >
    <h2>{@shown.name}</h2>
    <label>"Name on the button" <input autocomplete="off" value={edit @name}/></label>
    <TargetField target={edit @target}/>
    <NoFussField wants_no_fuss={edit @wants_no_fuss}/>
    view more_buttons() {
      <button type="button" class="ghost end" on.click={take_off()}>"Take off the list"</button>
    }
  </FormDialog>
}

// It only passes the target on, and changes nothing about the member.
pub view DayTargetDialog(name: Str, day: Date, shown: Text, on.choose: Target, on.close) {
  var target = shown
  var refusal: Text? = none

  fn save() {
    checked = crew.checked_target(@target) catch problem {
      @refusal = explain(problem)
      return
    }

    on.choose(checked)
    on.close()
  }

  <FormDialog
    label="A target for one day"
    refusal={edit @refusal}
    on.save={save()}
    on.close={on.close()}
  >
    <hgroup><h2>{name}</h2><p>{locale.date(day, :full)}</p></hgroup>
    <TargetField target={edit @target}/>
    <p class="muted">"This is only for that day's check-in. It's kept once you've answered."</p>
  </FormDialog>
}

pub view CrewList() {
  var changing: MemberId? = none
  live roster = club.voyage.crew

  <ul class="list crew" aria-label="The crew" tabindex="-1">
    for id in @roster.listed() {
      member = @roster.members[id]
      <li>
        <div><b>{member.name}</b><small>{member.target}</small></div>
        <button aria-label="Change {member.name}" on.click={@changing = id}>"Change"</button>
      </li>
    }
  </ul>
  if not @roster.unlisted().is_empty() {
    <details>
      <summary>"Off the list"</summary>
      <p class="muted">"Their miles still count, and they stay on their postcards."</p>
      <ul class="list unlisted">
        for id in @roster.unlisted() {
          name = @roster.members[id].name
          <li>
            <div><b>{name}</b></div>
            <button aria-label="Put back {name}" on.click={club.set_listed(id, true)}>
              "Put back"
            </button>
          </li>
        }
      </ul>
    </details>
  }

  if @changing is some(id) {
    <MemberDialog id={id} on.close={@changing = none}/>
  }
}
