// The page's frame, and the choice of screen.
import icons { Icon }
import router
import site
import widgets/dialog
import widgets/toasts
import ./album { Album }
import ./club
import ./crew_screen { CrewScreen }
import ./deck { Deck }
import ./harbour { Harbour }
import ./landfall { LandfallDialog }
import ./logbook_screen { LogbookScreen }
import ./ocean_chart { OceanScreen }
import ./saving
import ./unread
import ./unread_notices { DiscardHint, UnreadWarning }

// The screen is in the query and not the path, so the page works from any folder of any host.
const config = site.Config { base: "./" }

// The saved voyage is only replaced after a yes, and an unread one is only discarded after one.
// Nothing else writes to either, apart from the club's own changes.
claim before club.replace_voyage(_) { dialog.confirm returned true }
claim before unread.discard(_) { dialog.confirm returned true }
claim never uses Storage.set except [club.change, club.replace_voyage, unread.discard]

table Screen | label: Str  | icon: icons.Drawing {
  today      | "Today"     | icons.sailboat
  chart      | "Chart"     | icons.map
  postcards  | "Postcards" | icons.mail
  logbook    | "Logbook"   | icons.book_open
  crew       | "Crew"      | icons.users
}

live screen = Screen.from_name(router.query("screen") else "") else :today

view Page() {
  <div class="light">
    <SaveWarning/>
    <UnreadWarning/>
    if club.is_sample { <SampleNotice/> }
    if club.voyage.has_sailed() { <AtSea/> } else { <Harbour/> }
    <dialog.ConfirmDialog/>
    <toasts.ToastList class.over-notice={saving.has_failed}/>
  </div>
}

view AtSea() {
  <div class="shell">
    <header>
      <span class="brand">"The Class Crosses an Ocean"</span>
      <nav>
        for each in Screen.all {
          <a href="?screen={each.name}" aria-current={if each == @screen { "page" }}>
            <Icon name={each.icon}/>
            {each.label}
          </a>
        }
      </nav>
    </header>
    match @screen {
      :today => <Deck/>
      :chart => <OceanScreen/>
      :postcards => <Album/>
      :logbook => <LogbookScreen/>
      :crew => <CrewScreen/>
    }
    // Another tab may have replaced the voyage since the landfall.
    if club.landfall is some(leg) and leg < club.voyage.leg() {
      <LandfallDialog leg={leg} on.close={club.end_celebration()}/>
    }
  </div>
}

view SampleNotice() {
  fn leave() {
    club.close_sample()
    router.replace("?screen=today")
  }

  <aside class="sample-notice">
    <p>"This is a sample class, and nothing is saved. Try Dot first, then a few others."</p>
    <button class="small" on.click={leave()}>"Start your own class"</button>
  </aside>
}

const overtaken_advice = "Another tab has changed the voyage, so this tab's own changes can't be saved. Reload the page, and enter them again."

view SaveWarning() {
  // The top of the page may be out of sight, or behind a dialog, while people go on tapping.
  task warn_in_sight {
    run while saving.is_overtaken

    _ = await toasts.show_with_button(overtaken_advice, "OK", kind: :warning, duration: 0s)
  }

  if saving.is_overtaken {
    <p class="alert danger" role="alert">{overtaken_advice}</p>
  } else if saving.has_failed {
    <p class="alert danger" role="alert">
      "This browser couldn't save the last change. Download a backup from the Logbook."
      <DiscardHint/>
    </p>
  }
}
