// The first screen, where a class gathers its crew and sets sail.
import icons { Icon }
import router
import ./backup { RestoreButton }
import ./club
import ./crew_forms { CrewList, NewMemberForm }
import ./leg_chart { LegChart }
import ./logbook { miles_for_coming, miles_for_meeting_target }
import ./pace { Headcount, SessionsAWeek }
import ./saving
import ./unread_notices { UnreadReminder }

// The address may be for another screen, as it is after Start again.
fn show_today() { router.replace("?screen=today") }

fn try_sample() {
  club.open_sample()
  show_today()
}

fn set_sail(sessions_a_week: SessionsAWeek, usually_come: Headcount?) {
  club.set_sail(sessions_a_week, usually_come)
  show_today()
}

pub view Harbour() {
  var name = ""
  live sailors = club.voyage.crew.listed().size

  <main class="spread harbour">
    <section class="stack">
      <hgroup>
        <h1>"The Class Crosses an Ocean"</h1>
        <p>"One boat for the whole water aerobics class, and everyone moves it."</p>
      </hgroup>
      <LegChart leg={0} sailed={0.0} sailors={@sailors}/>
      <div class="row">
        <button class="inviting large" on.click={try_sample()}>"Try a sample class"</button>
        <div class="end"><RestoreButton/></div>
      </div>
      // Until a change is saved, the notice at the top of the page makes this offer.
      if not saving.is_unreadable { <UnreadReminder/> }
      <ol class="how">
        <li>
          <b>"Tap your name"</b>
          "Coming to a session is {miles_for_coming} miles. Meeting your own target makes it {miles_for_meeting_target}, whatever the target."
        </li>
        <li><b>"Make for an island"</b>"Each one is a few weeks away, at the class's own pace."</li>
        <li><b>"Print the postcard"</b>"It remembers who was aboard, and who came back."</li>
      </ol>
    </section>
    <section class="card stack">
      <h2>"Who's sailing?"</h2>
      <NewMemberForm name={edit @name}/>
      <CrewList/>
      <SetSailForm sailors={@sailors} unadded_name={@name.trim()}/>
    </section>
  </main>
}

view SetSailForm(sailors: Size, unadded_name: Str) {
  var sessions_a_week: SessionsAWeek = 2
  var usually_come: Headcount? = none
  live headcount = pace.expected_headcount(sailors, @usually_come)
  live is_ready = sailors > 0 and unadded_name.is_empty()

  <form
    class="stack set-sail"
    on.submit={if @is_ready { set_sail(@sessions_a_week, @usually_come) }}
  >
    <label>
      "The class meets"
      <select value={edit @sessions_a_week}>
        <option value="1">"once a week"</option>
        <option value="2">"twice a week"</option>
        for count in 3..=7 { <option value="{count}">"{count} times a week"</option> }
      </select>
    </label>
    if sailors > 0 {
      <label>
        "How many usually come?"
        <select value={@headcount} on.change={@usually_come = value}>
          for count in 1..=sailors { <option value="{count}">"{count}"</option> }
        </select>
      </label>
    }
    <button class="primary large" disabled={not @is_ready}>
      <Icon name={icons.sailboat}/>"Set sail"
    </button>
    <p class="muted" role="status">
      if not unadded_name.is_empty() {
        "Add {unadded_name} to the crew first, or clear the name."
      } else if sailors == 0 {
        "Add the crew first. More can join along the way."
      } else {
        miles = pace.next_island_mile(0, 0, pace.expected_pace(@headcount, @sessions_a_week))
        "For a crew of {@headcount}, the first island will be {miles} miles away. It won't move after that."
      }
    </p>
  </form>
}
