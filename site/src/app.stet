import ./leg_chart { LegChart }

view Page() {
  <main class="light flow">
    <LegChart leg={0} sailed={0.5} head_start={0.1} sailors={9} has_dolphins={true}/>
  </main>
}
