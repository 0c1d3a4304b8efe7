// Every postcard so far, newest first.
import locale
import ./atlas
import ./club
import ./landfall { PostcardDialog }
import ./postcard_view { Picture }

pub view Album() {
  var opened: Size? = none
  live landfalls = club.voyage.leg()

  <main class="sheet stack">
    <hgroup>
      <h1>"Postcards"</h1><p>"There's one from every landfall, to read or to print."</p>
    </hgroup>
    if @landfalls == 0 {
      <p class="empty">"The first postcard will come from {atlas.island(0).name}."</p>
    }
    <div class="album">
      for leg in reverse 0..@landfalls {
        <button
          class="plain"
          aria-label="Postcard from {atlas.island(leg).name}"
          on.click={@opened = leg}
        >
          <Picture leg={leg}/>
          <time>{locale.date(club.voyage.postmark(leg), :long)}</time>
        </button>
      }
    </div>
  </main>

  // Another tab may have replaced the voyage since the postcard was opened.
  if @opened is some(leg) and leg < @landfalls {
    <PostcardDialog
      leg={leg}
      title="From {atlas.island(leg).name}"
      close_label="Close"
      on.close={@opened = none}
    />
  }
}
