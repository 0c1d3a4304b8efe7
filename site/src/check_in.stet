// The one question that a member is asked after a session.
import time { Date }
import widgets/dialog
import widgets/toasts
import ./atlas
import ./calendar
import ./club
import ./crew { Target }
import ./crew_forms { DayTargetDialog, MemberDialog }
import ./logbook { MemberId }
import ./moment_form { MomentDialog }
import ./postcard
import ./wording

// A tap outside doesn't close it, since that's often the second half of an unsteady tap on a name.
pub view CheckInDialog(day: Date, id: MemberId, on.close) {
  var is_changing_target = false
  var is_writing_moment = false
  var is_refused = false
  var is_settled = false

  // A target for an earlier day alone, which isn't saved until the question is answered.
  var chosen: Target? = none
  live member = club.voyage.crew.members[id]
  live earlier = club.voyage.logbook.check_in_of(day, id)
  live target = club.voyage.target_for(day, id, calendar.today, @chosen)

  // A finger that bounces on a name mustn't answer the question that opens under it.
  task settle {
    await sleep(500ms)
    @is_settled = true
  }

  // Another tab may restore a voyage that has someone else in this member's place.
  task forget_choice {
    restart on @member.name

    (@chosen, @is_changing_target) = (none, false)
  }

  fn answer(is_met: Bool) {
    is_first_answer = @earlier is none
    club.land_if_due_and_check_in(day, id, is_met, @chosen) catch :behind_landfall {
      @is_refused = true
      return
    }

    if is_first_answer { show_thanks(thanks(day, id)) }
    on.close()
  }

  fn take_back() {
    club.take_back(day, id) catch :behind_landfall {
      @is_refused = true
      return
    }

    on.close()
  }

  if @is_changing_target and day < calendar.today {
    <DayTargetDialog
      name={@member.name}
      day={day}
      shown={@target}
      on.choose={@chosen = value}
      on.close={@is_changing_target = false}
    />
  } else if @is_changing_target {
    <MemberDialog id={id} on.close={@is_changing_target = false}/>
  } else if @is_writing_moment {
    // It doesn't come back to the question, where a bounce on Save could undo the check-in.
    <MomentDialog day={day} id={id} on.close={on.close()}/>
  } else {
    <dialog.AlertDialog class="check-in" aria-label="Check in {@member.name}" on.close={on.close()}>
      <h2 tabindex="-1" autofocus>"Hello, {@member.name}"</h2>
      <p>"Did you meet your own target?"</p>
      <blockquote>{@target}</blockquote>
      <div class="answers" inert={not @is_settled}>
        <button aria-pressed={@earlier?.is_met == true} on.click={answer(true)}>
          "Yes, I met it"
        </button>
        <button aria-pressed={@earlier?.is_met == false} on.click={answer(false)}>
          "Not this time"
        </button>
      </div>
      if @is_refused {
        <p class="alert warning" role="alert">
          "The boat needed those miles to reach {atlas.origin(club.voyage.leg()).name}, so they stay in the log until it has sailed on."
        </p>
      } else if @earlier is none {
        <p class="muted">"Either answer moves the boat."</p>
      } else {
        <p class="muted">"You're already checked in, but you can change your answer."</p>
      }
      <div class="row" inert={not @is_settled}>
        if @earlier is none {
          <button on.click={@is_changing_target = true}>"Change my target"</button>
        } else {
          <button on.click={@is_writing_moment = true}>"My proud moment"</button>
          <button on.click={take_back()}>"Undo this check-in"</button>
        }
        <button class="end" on.click={on.close()}>"Cancel"</button>
      </div>
    </dialog.AlertDialog>
  }
}

// Only a toast with a button goes when its caller is stopped, which is how the latest replaces it.
action show_thanks(text: Text) {
  restart if running

  _ = await toasts.show_with_button(text, "OK", kind: :success, duration: 5s)
}

// A cheer mustn't stay up for someone who has just asked for no fuss.
task withdraw_thanks {
  restart on club.voyage.crew

  show_thanks.stop()
}

// It leaves out the miles, which would tell the queue whether the target was met.
fn thanks(day: Date, id: MemberId) -> Text {
  name = club.voyage.crew.members[id].name
  occasion = postcard.public_occasions(club.voyage, id, [day]).first()
  greeting = occasion.map(it => wording.cheer(name, it)) else "Thank you, {name}!"
  moved = "{greeting} You moved the boat."
  if club.voyage.has_arrived() { "{moved} Land ho!" } else { moved }
}
