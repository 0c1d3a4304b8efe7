// The one question that a member is asked after a session, and the thanks for their answer.
import time { Date }
import widgets/dialog
import widgets/toasts
import ./atlas
import ./bounce { bounce_guard }
import ./calendar
import ./club
import ./crew { Target }
import ./crew_forms { DayTargetDialog, MemberDialog }
import ./logbook { CheckIn, MemberId }
import ./moment_form { MomentDialog }
import ./postcard
import ./wording

type Step = answering | changing_target | writing_moment

// The question, or one of the forms that it leads to.
pub view CheckInDialog(day: Date, id: MemberId, on.close) {
  var step = Step.answering
  var is_refused = false

  // A target for an earlier day alone, which isn't saved until the question is answered.
  var chosen: Target? = none
  live member = club.voyage.crew.members[id]
  live saved = club.voyage.logbook.check_in_of(day, id)
  live target = club.voyage.target_for(day, id, calendar.today, @chosen)

  // A finger that bounces on a name mustn't answer the question that opens under it.
  live guard = bounce_guard()

  // Another tab may restore a voyage that has someone else in this member's place.
  task forget_choice {
    restart on @member.name

    @chosen = none
    if @step == :changing_target { @step = :answering }
  }

  fn answer(is_met: Bool) {
    is_first_answer = @saved is none
    club.land_if_due_and_check_in(day, id, is_met, @chosen) catch :behind_landfall {
      @is_refused = true
      return
    }

    if is_first_answer { show_thanks(thanks(day, id)) }
    on.close()
  }

  fn take_back() {
    club.take_back(day, id) catch :behind_landfall {
      @is_refused = true
      return
    }

    on.close()
  }

  match @step {
    :answering => <Question
      name={@member.name}
      target={@target}
      saved={@saved}
      is_refused={@is_refused}
      is_guarded={@guard.is_up}
      on.answer={answer(value)}
      on.take_back={take_back()}
      on.go_to={@step = value}
      on.close={on.close()}
    />
    :changing_target => <TargetDialog
      day={day}
      id={id}
      shown={@target}
      on.choose={@chosen = value}
      on.close={@step = :answering}
    />

    // It doesn't come back to the question, where a bounce on Save could undo the check-in.
    :writing_moment => <MomentDialog day={day} id={id} on.close={on.close()}/>
  }
}

// A tap outside doesn't close it, since that's often the second half of an unsteady tap on a name.
view Question(
  name: Str,
  target: Str,
  saved: CheckIn?,
  is_refused: Bool,
  is_guarded: Bool,
  on.answer: Bool,
  on.take_back,
  on.go_to: Step,
  on.close,
) {
  <dialog.AlertDialog class="check-in" aria-label="Check in {name}" on.close={on.close()}>
    <h2 tabindex="-1" autofocus>"Hello, {name}"</h2>
    <p>"Did you meet your own target?"</p>
    <blockquote>{target}</blockquote>
    <div class="answers" inert={is_guarded}>
      <button aria-pressed={saved?.is_met == true} on.click={on.answer(true)}>
        "Yes, I met it"
      </button>
      <button aria-pressed={saved?.is_met == false} on.click={on.answer(false)}>
        "Not this time"
      </button>
    </div>
    if is_refused {
      <p class="alert warning" role="alert">
        "The boat needed those miles to reach {atlas.origin(club.voyage.leg()).name}, so they stay in the log until it has sailed on."
      </p>
    } else if saved is none {
      <p class="muted">"Either answer moves the boat."</p>
    } else {
      <p class="muted">"You're already checked in, but you can change your answer."</p>
    }
    <div class="row" inert={is_guarded}>
      if saved is none {
        <button on.click={on.go_to(:changing_target)}>"Change my target"</button>
      } else {
        <button on.click={on.go_to(:writing_moment)}>"My proud moment"</button>
        <button on.click={on.take_back()}>"Undo this check-in"</button>
      }
      <button class="end" on.click={on.close()}>"Cancel"</button>
    </div>
  </dialog.AlertDialog>
}

// An earlier day's target is for that check-in alone, and today's is the member's present one. So
// a form that's left open changes over at midnight.
view TargetDialog(day: Date, id: MemberId, shown: Text, on.choose: Target, on.close) {
  if day < calendar.today {
    <DayTargetDialog
      name={club.voyage.crew.members[id].name}
      day={day}
      shown={shown}
      on.choose={on.choose(value)}
      on.close={on.close()}
    />
  } else {
    <MemberDialog id={id} on.close={on.close()}/>
  }
}

// Only a toast with a button goes when its caller is stopped, which is how the latest replaces it.
action show_thanks(text: Text) {
  restart if running

  _ = await toasts.show_with_button(text, "OK", kind: :success, duration: 5s)
}

// A cheer mustn't stay up for someone who has just asked for no fuss.
task withdraw_thanks {
  restart on club.voyage.crew

  show_thanks.stop()
}

// It leaves out the miles, which would tell the queue whether the target was met.
fn thanks(day: Date, id: MemberId) -> Text {
  name = club.voyage.crew.members[id].name
  occasion = postcard.public_occasions(club.voyage, id, [day]).first()
  greeting = occasion.map(it => wording.cheer(name, it)) else "Thank you, {name}!"
  moved = "{greeting} You moved the boat."
  if club.voyage.has_arrived() { "{moved} Land ho!" } else { moved }
}
