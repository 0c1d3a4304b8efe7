// The sessions so far, and the way to correct one or to enter one that was missed.
import fields
import locale
import time { Date }
import extra/data_table
import widgets/dialog
import ./atlas
import ./backup { Safekeeping }
import ./calendar
import ./club
import ./deck { Names }
import ./voyage { Voyage }

// A day that's longer ago than this is more likely a slip in the year than a forgotten session.
const days_to_catch_up = 90

data Row { day: Date, bound_for: Text, aboard: Int, miles: Int }
pub Row is fields.Fields

fn rows_of(voyage: Voyage) -> List<Row> {
  voyage.logbook.sessions.map((day, session) => Row {
    day,
    bound_for: atlas.island(session.leg).name,
    aboard: session.check_ins.size,
    miles: session.miles(),
  })
}

pub view LogbookScreen() {
  var opened: Date? = none

  <main class="spread logbook">
    <section class="stack">
      <hgroup><h1>"Logbook"</h1><p>"Open a session to see who came, or to correct it."</p></hgroup>
      <Sessions on.open={@opened = value}/>
    </section>
    <div class="stack">
      <MissedSessionForm on.open={@opened = value}/>
      if not club.is_sample { <Safekeeping/> }
    </div>
    if @opened is some(day) {
      <dialog.AlertDialog class="session stack" aria-label="Session" on.close={@opened = none}>
        <h2 tabindex="-1" autofocus>{locale.date(day, :full)}</h2>
        <Names day={day}/>
        <button class="primary large" on.click={@opened = none}>"Done"</button>
      </dialog.AlertDialog>
    }
  </main>
}

view Sessions(on.open: Date) {
  var query = data_table.Query { page_size: 10 }
  live columns = [
    data_table.column("day", "Session"),
    data_table.column("bound_for", "Bound for", cell_class: "wrap"),
    data_table.column("aboard", "Aboard"),
    data_table.column("miles", "Miles"),
    data_table.actions_column("Open", width: 90),
  ]
  live table = data_table.table(
    rows_of(club.voyage),
    row => "{row.day}",
    @columns,
    @query,
    default_sort: "-day",
    on.query: @query = value,
  )

  <data_table.Table table={@table} label="Sessions" empty="The first session will be logged here.">
    view cell(row, field) {
      match field {
        "day" => "{locale.date(row.day, :short_weekday)}, {locale.date(row.day)}"
        "actions" => <button
          class="small"
          aria-label="Open {locale.date(row.day)}"
          on.click={on.open(row.day)}
        >
          "Open"
        </button>
        else => "{@table.cell_text(row, field)}"
      }
    }
  </data_table.Table>
  <data_table.Footer table={@table}/>
}

view MissedSessionForm(on.open: Date) {
  var day: Date? = none
  var problem: Text? = none

  fn open() {
    @problem = problem_with(@day, calendar.today)
    if @problem is none and @day is some(chosen) { on.open(chosen) }
  }

  <form class="card stack" on.submit={open()} on.input={@problem = none}>
    <h2>"Forgot to log a session?"</h2>
    <label>"The day it was held" <input type="date" value={edit @day}/></label>
    if @problem is some(message) { <p class="alert danger" role="alert">{message}</p> }
    <button>"Open that day"</button>
  </form>
}

fn problem_with(chosen: Date?, today: Date) -> Text? {
  day = chosen else return "Please choose a day."
  days_ago = today.day_number() - day.day_number()
  if days_ago < 0 { return "That day hasn't come yet." }
  if days_ago > days_to_catch_up { return "That's more than {days_to_catch_up} days ago." }
  none
}
