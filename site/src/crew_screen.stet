// The crew list, once the voyage is under way.
import ./crew_forms { CrewList, NewMemberForm }

pub view CrewScreen() {
  var name = ""

  <main class="spread">
    <section class="stack">
      <hgroup>
        <h1>"The crew"</h1>
        <p>"Everyone chooses their own target, and can change it at any time."</p>
      </hgroup>
      <CrewList/>
    </section>
    <section class="card stack">
      <h2>"Someone new"</h2>
      <NewMemberForm name={edit @name}/>
    </section>
  </main>
}
