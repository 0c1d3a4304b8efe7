import ./atlas
import ./island_art { IslandArt }

view Page() {
  <main class="light">
    <svg viewBox="0 0 1400 660" role="img" aria-label="The islands" style.background="#a9dcdc">
      for leg in 0..=atlas.islands_per_ocean {
        <g transform="translate({140 + leg % 5 * 280} {140 + leg / 5 * 220})">
          <IslandArt place={atlas.origin(leg)}/>
        </g>
      }
    </svg>
  </main>
}
