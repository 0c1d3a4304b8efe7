// The whole voyage, with a sheet for each ocean. An island is drawn once it has been announced.
import extra/zoomable { Zoomable }
import ./atlas { Place, islands_per_ocean }
import ./club
import ./island_art { IslandArt }
import ./sea_art { Boat, CompassRose, Sea, Whale }
import ./shapes { Course, Point, share_of }

// Where an ocean's crossing starts, and then where each of its islands lies.
const stops: List<(Int, Int)> = [
  (130, 660), (410, 640), (690, 680), (970, 650), (1250, 590), (1060, 410), (780, 440),
  (500, 400), (210, 410), (370, 170), (650, 190), (930, 150), (1230, 180),
]

fn stop(number: Size) -> Point { Point { x: F64(stops[number].0), y: F64(stops[number].1) } }

fn course_of(leg: Size) -> Course {
  number = leg % islands_per_ocean
  Course { from: stop(number), to: stop(number + 1), sway: 14.0 }
}

pub view OceanScreen() {
  <main class="sheet stack">
    <div class="row">
      <h1>"Our voyage"</h1>
      <dl class="totals end">
        <div><dt>"Miles sailed"</dt><dd>{club.voyage.logbook.miles().with_commas()}</dd></div>
        <div><dt>"Landfalls"</dt><dd>{club.voyage.leg()}</dd></div>
        <div><dt>"Sessions"</dt><dd>{club.voyage.logbook.sessions.size}</dd></div>
      </dl>
    </div>
    for ocean in reverse 0..=atlas.ocean_of(club.voyage.leg()) {
      <Zoomable class="ocean" label="The {atlas.ocean_name(ocean)}">
        <OceanChart ocean={ocean}/>
      </Zoomable>
    }
  </main>
}

view OceanChart(ocean: Size) {
  live first = ocean * islands_per_ocean
  live end = @first + islands_per_ocean
  live current = club.voyage.leg()

  // A course runs between two islands' middles, so the boat keeps to the open water in between.
  live share = 0.3 + 0.4 * share_of(club.voyage.miles_into_leg(), club.voyage.leg_length(@current))

  <svg class="chart" viewBox="0 0 1400 780" role="group" aria-label="The islands">
    <Sea width={1400} height={780} seed={ocean}/>
    <CompassRose transform="translate(110 130)"/>
    <Whale transform="translate(1280 400) scale(0.8)"/>
    <text class="ocean-name" x="700" y="55">"The {atlas.ocean_name(ocean)}"</text>
    for leg in @first..min(@current, @end) {
      <polyline class="wake" points={course_of(leg).stretch(0.0, 1.0)}/>
    }
    if @current < @end {
      <polyline class="ahead" points={course_of(@current).stretch(0.0, 1.0)}/>
      <polyline class="wake" points={course_of(@current).stretch(0.0, @share)}/>
    }
    <Stop number={0} place={atlas.origin(@first)} mile={club.voyage.leg_start(@first)}/>
    for leg in @first..@end {
      if club.voyage.islands.get(leg) is some(island) {
        <Stop number={leg - @first + 1} place={atlas.island(leg)} mile={island.mile}/>
      } else {
        <text
          class="uncharted"
          transform="translate({course_of(leg).to.text()})"
          aria-hidden="true"
        >
          "?"
        </text>
      }
    }
    if @current < @end { <SmallBoat course={course_of(@current)} share={@share}/> }
  </svg>
}

view Stop(number: Size, place: Place, mile: Int) {
  // Where the boat comes in from below, the name goes above the island and out of its way.
  live name_y = if number is 5 | 9 { -106 } else { 58 }

  <g class="stop" transform="translate({stop(number).text()})">
    <g transform="scale(0.65)"><IslandArt place={place}/></g>
    <text class="place-name" y={@name_y}>{place.name}</text>
    <text class="mile" y={@name_y + 24}>"Mile {mile.with_commas()}"</text>
  </g>
}

view SmallBoat(course: Course, share: F64) {
  live facing = if course.to.x < course.from.x { -0.65 } else { 0.65 }

  <g class="small-boat" transform="translate({course.at(share).text()}) scale({@facing} 0.65)">
    <Boat sailors={7}/>
  </g>
}
