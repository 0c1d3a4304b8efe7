// The islands, drawn from the side as on an old pictorial map. Each is about 200 wide, with the
// middle of its beach at the origin.
import ./atlas { Place }
import ./shapes { coastline }

pub view IslandArt(place: Place) {
  <g class="art" data-landmark={place.landmark.name}>
    <polygon class="shallows" points={coastline(place.seed, 136.0, 58.0)}/>
    <polygon class="shallows" points={coastline(place.seed, 116.0, 45.0)}/>
    <polygon class="sand" points={coastline(place.seed, 96.0, 31.0)}/>
    <polygon
      class="grass"
      transform="translate(0 -8)"
      points={coastline(place.seed + 99, 68.0, 19.0)}
    />
    match place.landmark {
      :pool_house => <PoolHouse/>
      :lighthouse => <Lighthouse/>
      :teapot => <Teapot/>
      :palms => <Palms/>
      :duck => <Duck/>
      :windmill => <Windmill/>
      :huts => <Huts/>
      :puffin => <Puffin/>
      :volcano => <Volcano/>
      :bandstand => <Bandstand/>
      :parasol => <Parasol/>
      :orchard => <Orchard/>
      :clock_tower => <ClockTower/>
    }
  </g>
}

view PoolHouse() {
  <path d="M0-72v-30"/>
  <path class="gold" d="M0-102l24 7-24 7z"/>
  <path class="white" d="M-46-6v-42h92v42z"/>
  <path class="coral" d="M-54-48l18-24h72l18 24z"/>
  <path class="blue" d="M-36-18v-12a8 8 0 0 1 16 0v12zM20-18v-12a8 8 0 0 1 16 0v12z"/>
  <path class="gold" d="M-9-6v-22a9 9 0 0 1 18 0v22z"/>
}

view Lighthouse() {
  <path class="beam" d="M0-92l-70-18v32zM0-92l70-18v32z"/>
  <path class="white" d="M-19-6l8-76h22l8 76z"/>
  <path class="coral" d="M-17-24l2-18h30l2 18zM-13.5-58l1.5-14h24l1.5 14z"/>
  <path class="gold" d="M-9-82v-17h18v17z"/>
  <path class="coral" d="M-14-99l14-14 14 14z"/>
  <path d="M-17-82h34M-4-6v-10h8v10"/>
}

view Teapot() {
  <path class="white" d="M-32-56c-38-16-42 36-2 34v-8c-26 2-24-26 0-18z"/>
  <path class="white" d="M32-44c16 0 10-20 22-26l12 2c-12 10-4 44-34 46z"/>
  <circle class="gold" cy="-82" r="6"/>
  <path class="white" d="M-22-6c-26-16-22-52 2-60h40c24 8 28 44 2 60z"/>
  <path
    class="blue"
    d="M-22-66c6-15 38-15 44 0zM-39-42q39 12 78 0q1 6-1 12q-38 12-76 0q-2-6-1-12z"
  />
  <path class="steam" d="M62-78c-10-10 8-14 0-26M73-76c-7-7 6-11 1-19"/>
}

view Palms() {
  <path class="coral" d="M-34-38q34 34 68 0q-34 16-68 0z"/>
  <Palm transform="translate(-30 -6) scale(-1 1)"/>
  <Palm transform="translate(30 -6) scale(0.9)"/>
}

view Palm(...g) {
  <g ...>
    <path class="wood" d="M-5 0q0-44 16-76l6 2q-12 34-11 74z"/>
    <path class="leaf" d="M14-76q-28-16-44 12q22-12 44-12q30-12 42 18q-20-16-42-18z"/>
    <path class="leaf" d="M14-76q-8-28-34-22q18 8 34 22q12-30 38-18q-20 6-38 18z"/>
  </g>
}

view Duck() {
  <path class="gold" d="M-30-50q36 8 56-2q14-6 22-16q12 62-44 62q-58 0-34-44z"/>
  <path class="coral" d="M-38-76q-10 4-22 2q4 16 26 10z"/>
  <circle class="gold" cx="-18" cy="-72" r="24"/>
  <circle class="ink" cx="-26" cy="-78" r="2.5"/>
  <path d="M-8-32q22 20 38-8"/>
}

view Windmill() {
  <path class="white" d="M-22-6l9-60h26l9 60z"/>
  <path class="coral" d="M-15-66q15-28 30 0z"/>
  <path class="blue" d="M-6-6v-14a6 6 0 0 1 12 0v14z"/>
  for angle in [35, 125, 215, 305] {
    <path class="gold" transform="translate(0 -68) rotate({angle})" d="M0 0v-50h13v38h-13"/>
  }
  <circle class="ink" cy="-68" r="3"/>
}

view Huts() {
  <path class="coral" d="M-58-8v-34l17-16 17 16v34z"/>
  <path class="gold" d="M-17-4v-40l17-18 17 18v40z"/>
  <path class="blue" d="M24-8v-34l17-16 17 16v34z"/>
  <path class="white" d="M-48-8v-26h14v26zM-7-4v-30h14v30zM34-8v-26h14v26z"/>
  <path d="M-62-38l21-20 21 20M-21-40l21-22 21 22M20-38l21-20 21 20"/>
}

view Puffin() {
  <path class="coral" d="M-10-18l-12 13h20zM10-18l-8 13h20z"/>
  <path class="ink" d="M-22-78c0-32 44-32 44 2q14 26 20 58q-60 14-68-18q-2-22 4-42z"/>
  <path class="white" d="M-20-64q22-4 26 14t2 36q-30 0-34-22q-2-16 6-28z"/>
  <circle class="white" cx="-5" cy="-82" r="14"/>
  <path class="coral" d="M-17-95q-20 2-26 18q12 10 26 7q4-12 0-25z"/>
  <circle class="ink" cx="-5" cy="-84" r="2"/>
}

view Volcano() {
  <path class="steam" d="M-6-82c-12-12 10-16 0-30M8-82c-8-8 8-12 2-22"/>
  <path class="wood" d="M-56-8q28-22 40-66q16 6 32 0q12 44 40 66q-56 12-112 0z"/>
  <path class="coral" d="M-16-74q16 6 32 0l7 20q-8 8-12-2q-4 22-14 2q-10 10-20 0z"/>
}

view Bandstand() {
  <path class="white" d="M-38-14v-42h6v42zM-14-14v-42h6v42zM8-14v-42h6v42zM32-14v-42h6v42z"/>
  <path class="white" d="M-46-4v-12h92v12z"/>
  <path class="blue" d="M-52-56q38-8 52-34q14 26 52 34z"/>
  <path class="gold" d="M-52-56h104q-13 16-26 0q-13 16-26 0q-13 16-26 0q-13 16-26 0z"/>
  <circle class="coral" cy="-94" r="5"/>
}

view Parasol() {
  <g transform="rotate(-10)">
    <path d="M-12-8v-70"/>
    <path class="coral" d="M-62-64a54 44 0 0 1 100 0z"/>
    <path class="white" d="M-32-64q4-24 20-27q16 3 20 27z"/>
  </g>
  <path d="M6-4l44-42M58-4l-46-20"/>
  <path class="blue" d="M50-46l8 5q-12 34-44 24l-4-7q28 6 40-22z"/>
}

view Orchard() {
  for (x, y) in [(-38, -10), (38, -10), (0, -2)] key x {
    <g transform="translate({x} {y})">
      <path class="wood" d="M-4 0v-32h8v32z"/>
      <circle class="leaf" cy="-50" r="26"/>
      <circle class="gold" cx="-11" cy="-54" r="5"/>
      <circle class="gold" cx="9" cy="-61" r="5"/>
      <circle class="gold" cx="7" cy="-41" r="5"/>
    </g>
  }
}

view ClockTower() {
  <path class="gold" d="M-54-8v-28h38v28z"/>
  <path class="blue" d="M16-8v-34h38v34z"/>
  <path class="coral" d="M-58-36l10-14h32v14zM16-42v-14h32l10 14zM-21-84l21-28 21 28z"/>
  <path class="white" d="M-17-4v-80h34v80z"/>
  <circle class="gold" cy="-65" r="12"/>
  <path d="M0-73v8l-3.5-5.5M-6-4v-16a6 6 0 0 1 12 0v16M-40-26v8M-30-26v8M30-30v8M40-30v8"/>
}
