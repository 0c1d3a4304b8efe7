import ./club
import ./harbour { Harbour }
import ./leg_chart { LegChart }

view Page() {
  <div class="light">
    <StorageWarning/>
    if club.voyage.has_sailed() {
      <main class="flow"><LegChart leg={0} sailed={0.0}/></main>
    } else {
      <Harbour/>
    }
  </div>
}

view StorageWarning() {
  if club.has_save_failed {
    <p class="alert danger" role="alert">"This browser couldn't save the last change."</p>
  } else if club.is_unreadable {
    <p class="alert danger" role="alert">"The voyage that was saved here couldn't be read."</p>
  }
}
