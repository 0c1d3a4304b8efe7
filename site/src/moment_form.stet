// Writing the proud moment that goes with a check-in.
import locale
import time { Date }
import ./club
import ./form_dialog { FormDialog }
import ./logbook { MemberId, max_moment_length }

pub view MomentDialog(day: Date, id: MemberId, on.close) {
  live check_in = club.voyage.logbook.check_in_of(day, id)
  var name = club.voyage.crew.members[id].name
  var shown = @check_in?.moment
  var words = @shown else ""
  var refusal: Text? = none

  // Another tab may undo the check-in, change its moment, or restore a voyage that has someone else
  // in this member's place.
  task close_when_out_of_date {
    run while @check_in is none
      or @check_in?.moment != @shown
      or club.voyage.crew.members.get(id)?.name != @name

    on.close()
  }

  fn save() {
    club.set_moment(day, id, @words) catch problem {
      match problem {
        :long_moment => @refusal = "Please shorten the moment to {max_moment_length} letters."
        :not_checked_in => on.close()
      }

      return
    }

    on.close()
  }

  <FormDialog label="A proud moment" refusal={edit @refusal} on.save={save()} on.close={on.close()}>
    <hgroup><h2>{@name}</h2><p>{locale.date(day, :full)}</p></hgroup>
    // The browser mustn't suggest one member's words to the next.
    <label>"My proud moment" <input autocomplete="off" value={edit @words}/></label>
    <p class="muted">
      "Up to {max_moment_length} letters, which go only on your own card. To remove it, save a blank."
    </p>
  </FormDialog>
}
