// The chart of one leg, with the boat on its way across.
import ./atlas
import ./island_art { IslandArt }
import ./sea_art { Boat, CompassRose, Dolphin, Sea, Whale }
import ./shapes { Course, Point }

// `sailed` and `head_start` are shares of the leg, from 0 to 1.
pub view LegChart(
  leg: Size,
  sailed: F64,
  head_start: F64 = 0.0,
  sailors: Int = 0,
  has_dolphins: Bool = false,
) {
  live course = Course {
    from: Point { x: 250.0, y: 510.0 },
    to: Point { x: 650.0, y: 270.0 },
    sway: if leg % 2 == 0 { 45.0 } else { -45.0 },
  }

  live boat = @course.at(sailed)
  live origin = atlas.origin(leg)
  live destination = atlas.island(leg)

  <svg
    class="chart leg-chart"
    viewBox="0 0 900 600"
    role="img"
    aria-label="The boat is {(sailed * 100.0).floor().to_fixed(0)}% of the way from {@origin.name} to {@destination.name}."
  >
    <Sea width={900} height={600} seed={leg}/>
    <CompassRose transform="translate(105 125)"/>
    <text class="ocean-name" x="365" y="110">"The {atlas.ocean_name(atlas.ocean_of(leg))}"</text>
    <Whale transform="translate(770 510)"/>
    <g transform="translate(130 475) scale(0.8)"><IslandArt place={@origin}/></g>
    <text class="place-name" x="24" y="562">{@origin.name}</text>
    <g transform="translate(735 205) scale(1.1)"><IslandArt place={@destination}/></g>
    <text class="place-name destination" x="876" y="56">{@destination.name}</text>
    <polyline class="ahead" points={@course.stretch(0.0, 1.0)}/>
    if sailed > 0.0 {
      <polyline class="wake" points={@course.stretch(0.0, sailed)}/>
    }
    if head_start > 0.0 {
      <polyline class="head-start" points={@course.stretch(0.0, head_start)}/>
    }
    // The key stops the boat from gliding backwards across the chart when a new leg begins.
    <g class="under-way" key={leg} style.translate="{@boat.x.round()}px {@boat.y.round()}px">
      if has_dolphins {
        <Dolphin transform="translate(-95 -25)"/>
        <Dolphin class="second" transform="translate(100 45)"/>
      }
      <Boat sailors={sailors} has_bunting={has_dolphins or sailed == 1.0}/>
    </g>
  </svg>
}
