// Writing the proud moment that goes with a check-in.
import locale
import time { Date }
import widgets/dialog
import ./club
import ./logbook { MemberId, max_moment_length }

pub view MomentDialog(day: Date, id: MemberId, on.close) {
  live check_in = club.voyage.logbook.check_in_of(day, id)
  var name = club.voyage.crew.members[id].name
  var shown = @check_in?.moment
  var words = @shown else ""
  var is_too_long = false

  // Another tab may undo the check-in, change its moment, or restore a voyage that has someone else
  // in this member's place.
  task close_when_out_of_date {
    run while @check_in is none
      or @check_in?.moment != @shown
      or club.voyage.crew.members.get(id)?.name != @name

    on.close()
  }

  fn save() {
    club.set_moment(day, id, @words) catch problem {
      match problem {
        :long_moment => @is_too_long = true
        :not_checked_in => on.close()
      }

      return
    }

    on.close()
  }

  <dialog.AlertDialog aria-label="A proud moment" on.close={on.close()}>
    <form class="stack" on.submit={save()} on.input={@is_too_long = false}>
      <hgroup><h2>{@name}</h2><p>{locale.date(day, :full)}</p></hgroup>
      // The browser mustn't suggest one member's words to the next.
      <label>"My proud moment" <input autocomplete="off" value={edit @words}/></label>
      <p class="muted">
        "Up to {max_moment_length} letters, which go only on your own card. To remove it, save a blank."
      </p>
      if @is_too_long {
        <p class="alert danger" role="alert">
          "Please shorten the moment to {max_moment_length} letters."
        </p>
      }
      <footer>
        <button class="primary">"Save"</button>
        <button type="button" on.click={on.close()}>"Cancel"</button>
      </footer>
    </form>
  </dialog.AlertDialog>
}
