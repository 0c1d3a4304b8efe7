// The boat, and the things that decorate the water round it.
import random

const max_sailors_drawn = 7

// Its waterline is at the origin. A head in a swimming cap shows for each sailor, while there's
// room.
pub view Boat(sailors: Int, has_bunting: Bool = false) {
  <g class="art boat">
    <path d="M0-16v-92"/>
    <path class="coral" d="M0-108l-24 6 24 6z"/>
    <path class="white" d="M-5-92q-30 22-43 54h43z"/>
    <path class="gold" d="M5-96q34 22 45 58q-22-6-45 0z"/>
    if has_bunting {
      <path d="M0-106l66 82"/>
      for flag in 0..5 {
        <path class="cap-{flag % 3}" d="M{10 + flag * 10} {-94 + flag * 25 / 2}l15-4-8 13z"/>
      }
    }
    for seat in 0..min(sailors, max_sailors_drawn) {
      <g class="sailor" transform="translate({-44 + seat * 15} -25)">
        <circle class="face-{seat % 3}" r="7"/>
        <path class="cap-{seat % 4}" d="M-7-1a7 7.5 0 0 1 14 0z"/>
      </g>
    }
    <path class="coral" d="M-58-20q62 6 124-4q-8 20-26 28h-84q-10-8-14-24z"/>
    <path class="stripe" d="M-48-11q52 5 102-2"/>
    <path
      class="foam"
      d="M-66 5q8 6 16 0q8 6 16 0q8 6 16 0q8 6 16 0q8 6 16 0q8 6 16 0q8 6 16 0q8 6 16 0"
    />
  </g>
}

pub view Dolphin(...g) {
  <g ...>
    <g class="art dolphin">
      <path
        class="blue"
        d="M-26 4q2-22 20-28q-2-7-7-9q11-2 17 7q16 0 22 13l7 5-10 1q-8-3-14-3l-7 7v-8q-15 2-23 16l4 9-8-4-9 3z"
      />
      <circle class="ink" cx="19" cy="-16" r="0.8"/>
    </g>
  </g>
}

pub view Whale(...g) {
  <g class="art" ...>
    <path class="steam" d="M-18-36q0-14-10-16M-16-36q2-16 12-16"/>
    <path
      class="blue"
      d="M-46 0c-4-38 48-40 66-14q14 10 20-8q-10-4-10-14q10 0 14 6q4-6 14-6q0 12-10 15q0 14-6 21z"
    />
    <circle class="ink" cx="-26" cy="-14" r="1.2"/>
    <path class="foam" d="M-56 1q9 6 18 0q9 6 18 0q9 6 18 0q9 6 18 0q9 6 18 0q9 6 18 0"/>
  </g>
}

pub view CompassRose(...g) {
  <g class="art compass" ...>
    <circle r="42"/>
    <circle r="36"/>
    for angle in [45, 135, 225, 315] {
      <path class="gold" transform="rotate({angle})" d="M0-36l7 29-7 7-7-7z"/>
    }
    for angle in [0, 90, 180, 270] {
      <g transform="rotate({angle})">
        <path class="white" d="M0-56l9 47-9 9z"/>
        <path class={if angle == 0 { "coral" } else { "ink" }} d="M0-56l-9 47 9 9z"/>
      </g>
    }
    <path d="M-5-63v-13l10 13v-13"/>
  </g>
}

// Open water, with a chart's grid and a ripple somewhere in each of its squares.
pub view Sea(width: Int, height: Int, seed: Int) {
  <g class="art">
    <rect class="sea" width={width} height={height}/>
    for x in 100..width by 100 { <path class="grid" d="M{x} 0v{height}"/> }
    for y in 100..height by 100 { <path class="grid" d="M0 {y}h{width}"/> }
    for i, (x, y) in ripples(width, height, seed) key i {
      <path class="ripple" d="M{x} {y}q6 6 12 0q6 6 12 0"/>
    }
  </g>
}

fn ripples(width: Int, height: Int, seed: Int) -> List<(Int, Int)> {
  var rng = random.new(seed), found = List<(Int, Int)>()
  for x in 0..width by 100 {
    for y in 0..height by 100 {
      found.push((x + rng.between(5, 70), y + rng.between(10, 85)))
    }
  }

  found
}
