// The everyday screen: the chart of this leg, and a button for each name.
import icons { Icon }
import locale
import time { Date }
import ./atlas
import ./calendar
import ./check_in { CheckInDialog }
import ./club
import ./leg_chart { LegChart }
import ./logbook { MemberId }
import ./postcard { Mention }
import ./shapes { share_of }
import ./wording

pub view Deck() {
  live day = calendar.today
  live present = postcard.mentions_on(club.voyage, @day)

  <main class="spread deck">
    <div class="stack alongside"><Progress present={@present}/><GoodNews present={@present}/></div>
    <section class="stack">
      <hgroup><h1>"Tap your name"</h1><p>{locale.date(@day, :full)}</p></hgroup>
      // The key drops a question that was left open on another day.
      <Names key={@day.day_number()} day={@day}/>
    </section>
  </main>
}

view Progress(present: List<Mention>) {
  live leg = club.voyage.leg()
  live length = club.voyage.leg_length(@leg)
  live sailed = club.voyage.miles_into_leg()
  live to_go = max(@length - @sailed, 0)
  live head_start = club.voyage.head_start(@leg)

  <section class="stack progress" aria-label="The boat">
    <LegChart
      leg={@leg}
      sailed={share_of(@sailed, @length)}
      head_start={share_of(@head_start, @length)}
      sailors={present.size}
      has_dolphins={present.any(it => it.occasions.has(:came_back))}
    />
    if club.voyage.has_arrived() {
      <LandHo island={atlas.island(@leg).name} extra={club.voyage.miles_to_spare(@leg)}/>
    } else {
      <div>
        <h2>"{wording.miles(@to_go)} to {atlas.island(@leg).name}"</h2>
        <p>
          "{wording.time_to_go(club.voyage.weeks_to_go(calendar.today))} "
          "We've sailed {@sailed} of {wording.miles(@length)}"
          if @head_start > 0 {
            ", with " <mark>"{@head_start} carried over"</mark> " from the last leg"
          }
          "."
        </p>
      </div>
    }
  </section>
}

view LandHo(island: Str, extra: Int) {
  <div class="land-ho">
    <div>
      <h2>"Land ho! It's {island}"</h2>
      <p>
        "Go ashore once everyone has tapped. "
        if extra > 0 {
          "{wording.miles(extra)} will carry into the next leg."
        } else {
          "Extra miles will carry into the next leg."
        }
      </p>
    </div>
    <button class="primary large" on.click={club.go_ashore()}>
      <Icon name={icons.anchor}/>"Go ashore"
    </button>
  </div>
}

// A button shows that its member has checked in, but not how they answered.
pub view Names(day: Date) {
  var asking: MemberId? = none
  live members = club.voyage.crew.members
  live shown = club.voyage.names_on(day)

  <div class="names">
    for id in @shown {
      is_in = club.voyage.logbook.check_in_of(day, id) is not none
      <button class="plain" aria-pressed={is_in} on.click={@asking = id}>
        <Icon name={if is_in { icons.circle_check } else { icons.life_buoy }}/>
        <span>{@members[id].name}</span>
      </button>
    }
  </div>
  if @shown.is_empty() {
    <p class="empty">"Nobody is on the list. Add names under Crew."</p>
  }

  // Another tab may have replaced the voyage since the tap.
  if @asking is some(id) and id < @members.size {
    <CheckInDialog day={day} id={id} on.close={@asking = none}/>
  }
}

view GoodNews(present: List<Mention>) {
  live newcomers = postcard.names_with(present, :first_session)

  <ul class="news" aria-label="Good news">
    if not @newcomers.is_empty() {
      <li><Icon name={icons.anchor}/>{wording.cheer(wording.names(@newcomers), :first_session)}</li>
    }
    for mention in present {
      for i, occasion in mention.occasions if occasion != :first_session key i {
        <li class.return={occasion == :came_back}>
          <Icon name={if occasion == :came_back { icons.party_popper } else { icons.star }}/>
          {wording.cheer(mention.name, occasion)}
        </li>
      }
    }
  </ul>
}
