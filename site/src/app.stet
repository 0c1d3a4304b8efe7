import widgets/toasts
import ./club
import ./deck { Deck }
import ./harbour { Harbour }

view Page() {
  <div class="light">
    <StorageWarning/>
    if club.is_sample { <SampleNotice/> }
    if club.voyage.has_sailed() {
      <Deck/>
    } else {
      <Harbour/>
    }
    <toasts.ToastList/>
  </div>
}

view SampleNotice() {
  <aside class="sample-notice">
    <p>"This is a sample class, and nothing is saved. Try Dot first, then a few others."</p>
    <button class="small" on.click={club.close_sample()}>"Start your own class"</button>
  </aside>
}

view StorageWarning() {
  if club.has_save_failed {
    <p class="alert danger" role="alert">"This browser couldn't save the last change."</p>
  } else if club.is_unreadable {
    <p class="alert danger" role="alert">"The voyage that was saved here couldn't be read."</p>
  }
}
