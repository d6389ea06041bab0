// The evening sky and the mountains behind the trail.
import ../rules/trail { Place }
import ./layout { points, x_of, y_at, y_of }

const ridge = Place.all.filter(place => place.stretch != :foothills)
const flag_colors: List<Literal> = ["#4f8fe0", "#f6f1e6", "#e0553d", "#4cae74", "#f0bf3a"]

pub view Scenery() {
  <Sky/>
  <Peaks/>
  <polygon class="massif" points="0,400 0,390 {points(ridge)} 960,341 960,400"/>
  <path
    class="foothill"
    d="M150 400 255 322 350 312 440 294 520 312 590 322 660 338 725 345 866 352 960 356V400Z"
  />
  for height in [3000, 4000, 5000] {
    <line class="contour" x1="62" x2="960" y1={y_at(height)} y2={y_at(height)}/>
    <text class="contour-height" x="12" y={y_at(height) + 4}>"{height.with_commas()} m"</text>
  }
  <text class="caption" x="590" y="284" transform="rotate(8 590 284)">"the lower loop"</text>
  <text class="caption" x="908" y="352">"airstrip"</text>
  <PrayerFlags x={x_of(trail.pass)} y={y_of(trail.pass)}/>
}

view Sky() {
  <defs>
    <linearGradient id="dusk" x1="0" y1="0" x2="0" y2="1">
      <stop offset="0" stop-color="#131c3f"/>
      <stop offset="0.4" stop-color="#3a3c73"/>
      <stop offset="0.72" stop-color="#a9627a"/>
      <stop offset="1" stop-color="#f0a468"/>
    </linearGradient>
  </defs>
  <rect width="960" height="400" fill="url(#dusk)"/>

  // Squares modulo a prime scatter the stars, and put them in the same places every time.
  for star in 1..=60 {
    <circle
      class="star"
      cx={star * star * 37 % 953}
      cy={star * star * 11 % 149}
      r={if star % 5 == 0 { 1.3 } else { 0.7 }}
    />
  }
  <path class="moon" d="M168 34a19 19 0 1 0 21 27 16 16 0 0 1-21-27Z"/>
}

view Peaks() {
  <path
    class="far-range"
    d="M0 400V262l52-34 34 18 62-62 38 30 34-16 66-76 42 40 44-20 200 20 230-10 58-40 40 38 24-12 36 30V400Z"
  />
  <path class="far-snow" d="m286 122-27 31 17-6 8 14 10-13 16 6 4-5Z"/>
  <path
    class="peak"
    d="M60 400 250 246l70-62 62-46 52-42 36-22 54-56 34 34 22 4 70 14 46-12 62-44 40 52 30 18 62 96 70 58v162Z"
  />
  <path
    class="shade"
    d="m524 18 34 34 22 4 70 14-70 90-44-70 6-30ZM758 14l40 52 30 18 62 96 70 58v120L800 190l-30-90 2-40Z"
  />
  <path
    class="snow"
    d="m524 18-44 46 22-8 6 16 16-16 18 14-2-22ZM758 14l-50 36 24-2 4 18 16-16 18 22 0-24Z"
  />
  <path
    class="snow-shade"
    d="m524 18 34 34 10 14-16-6-10 10-2-22ZM758 14l40 52 6 12-20-14-14 8 0-24Z"
  />
}

view PrayerFlags(x: Int, y: Int) {
  <g transform="translate({x} {y})">
    <path class="flag-string" d="M0 0V-18M-42 4 0-18 42 2"/>
    for i, color in flag_colors key i {
      <rect x={-10 - 7 * i} y={-14 + 7 * i / 2} width="5" height="6" fill={color}/>
      <rect x={5 + 7 * i} y={-14 + 10 * i / 3} width="5" height="6" fill={color}/>
    }
  </g>
}
