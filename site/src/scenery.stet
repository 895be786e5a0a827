// The city round the jam. Nothing here moves, so it's a picture of its own that's painted once.
import ./roads { Road }

const lamps: List<(Int, Int)> = [
  (90, 212), (290, 212), (790, 212), (990, 212), (90, 388), (290, 388), (790, 388), (990, 388),
  (452, 16), (628, 16), (452, 530), (628, 530),
]

// Each is an x, a y and a size in hundredths.
const trees: List<(Int, Int, Int)> = [
  (28, 30, 130), (78, 14, 100), (30, 150, 105), (84, 166, 75), (340, 26, 115), (396, 52, 90),
  (300, 164, 80), (1046, 446, 95), (1030, 520, 120), (1064, 584, 100),
]

pub view Scenery() {
  <svg viewBox="0 0 {roads.width} {roads.height}" aria-hidden="true">
    <defs>
      <radialGradient id="lamplight">
        <stop offset="0" stop-color="#ffd58a" stop-opacity="0.34"/>
        <stop offset="1" stop-color="#ffd58a" stop-opacity="0"/>
      </radialGradient>
      <pattern id="hatching" width="26" height="26" patternUnits="userSpaceOnUse" x="540" y="300">
        <path class="box" d="M0 0l26 26M26 0l-26 26"/>
      </pattern>
    </defs>
    <rect class="asphalt" width={roads.width} height={roads.height}/>
    for i, (x, y) in [(-38, -38), (618, -38), (-38, 378), (618, 378)] key i {
      <rect class="sidewalk" x={x} y={y} width="500" height="260" rx="18"/>
    }
    <rect class="box" x="475" y="235" width="130" height="130" fill="url(#hatching)"/>
    for road in Road.all { <Markings road={road}/> }
    <Park/>
    <JazzClub/>
    <Rooftops/>
    <BallCourt/>
    for i, (x, y, size) in trees key i { <Tree x={x} y={y} scale={F64(size) / 100.0}/> }
    for i, (x, y) in lamps key i {
      <circle cx={x} cy={y} r="95" fill="url(#lamplight)"/>
      <circle cx={x} cy={y} r="4" fill="#ffeec4"/>
    }
  </svg>
}

// Puts a drawing's origin in the middle of the road's stop line, with x along the road.
pub fn at_stop_line(road: Road) -> Text {
  (x, y) = roads.Lane { road, number: 1 }.point(road.stop_line())
  "translate({x} {y}) rotate({road.degrees})"
}

view Markings(road: Road) {
  <g transform={at_stop_line(road)}>
    <path class="dashes" d="M-8 -25h-440M-8 25h-440M232 -25h440M232 25h440"/>
    <text class="road-name" x={if road == :avenue { -236 } else { -96 }} y="-89">
      {road.title}
    </text>
    <Crosswalk x={9}/>
    <Crosswalk x={196}/>
  </g>
}

// The crosswalks are painted as piano keys.
view Crosswalk(x: Int) {
  for white in 0..10 {
    <rect class="zebra" x={x} y={white * 15 - 74} width="26" height="13" rx="1"/>
  }
  for black in [1, 2, 4, 5, 6, 8, 9] {
    <rect class="asphalt" x={x + 11} y={70 - black * 15} width="16" height="10"/>
  }
}

view Tree(x: Int, y: Int, scale: F64) {
  <g transform="translate({x} {y}) scale({scale})">
    <circle class="shadow" cx="5" cy="7" r="28"/>
    for petal in 0..7 {
      <circle cx="15" r="13" fill="#2c6b5c" transform="rotate({petal * 51 + x})"/>
    }
    <circle cx="-2" cy="-3" r="17" fill="#388069"/>
    <circle cx="-6" cy="-8" r="8" fill="#489577"/>
  </g>
}

view Park() {
  <rect x="-20" y="-20" width="452" height="212" rx="12" fill="#22484a"/>
  <path class="footpath" d="M-10 92C80 70 110 160 210 152S330 70 380 130S410 170 418 180"/>
  <path class="pond" d="M140 62c4-44 80-46 112-32s52 44 22 66s-50 10-76 16s-60-14-58-50z"/>
  <path class="ripples" d="M168 60h22M200 44h18M226 84h26M180 88h12"/>
  for i, (x, y) in [(214, 66), (236, 58)] key i {
    <ellipse cx={x} cy={y} rx="6" ry="4" fill="#dcdcef"/>
    <circle cx={x + 7} cy={y} r="2" fill="#ffb454"/>
  }
}

view Roof(x: Int, y: Int, width: Int, height: Int, color: Literal) {
  <rect class="shadow" x={x + 5} y={y + 6} width={width} height={height} rx="4"/>
  <rect x={x} y={y} width={width} height={height} rx="4" fill={color}/>
  <rect class="shadow" x={x + 7} y={y + 7} width={width - 14} height={height - 14} rx="2"/>
}

view Vent(x: Int, y: Int) {
  <g transform="translate({x} {y})">
    <rect class="shadow" x="-10" y="-9" width="26" height="26" rx="3"/>
    <rect x="-13" y="-13" width="26" height="26" rx="3" fill="#74789c"/>
    <circle r="9" fill="#34365a"/>
    <path d="M-6 -6l12 12M6 -6l-12 12" stroke="#74789c" stroke-width="3"/>
  </g>
}

view Parasol(x: Int, y: Int, color: Literal) {
  <circle class="shadow" cx={x + 4} cy={y + 5} r="20"/>
  <circle cx={x} cy={y} r="20" fill="#b9b1bd"/>
  <circle class="parasol" cx={x} cy={y} r="10" stroke={color}/>
}

view JazzClub() {
  <Roof x={650} y={-20} width={220} height={186} color="#53386b"/>
  <path d="M690 177h140" stroke="#b9b1bd" stroke-width="22"/>
  <path d="M690 177h140" stroke="#a2406c" stroke-width="22" stroke-dasharray="12.73"/>
  <g class="neon">
    <rect x="684" y="66" width="152" height="68" rx="18"/>
    <text x="760" y="114">"Jam"</text>
  </g>
  <Vent x={690} y={26}/>
  <Vent x={728} y={26}/>
  <Roof x={882} y={-20} width={220} height={136} color="#6a4552"/>
  for pane in 0..4 {
    <rect class="skylight" x={916 + pane * 34} y="30" width="28" height="46" rx="2"/>
  }
  <Parasol x={916} y={156} color="#b5525c"/>
  <Parasol x={976} y={164} color="#3f8c8a"/>
  <Parasol x={1038} y={154} color="#b5525c"/>
}

view Rooftops() {
  <Roof x={-20} y={410} width={226} height={220} color="#3d4a78"/>
  <rect class="pond" x="26" y="450" width="140" height="72" rx="10"/>
  <path class="ripples" d="M44 470h26M96 504h30M56 496h14"/>
  <circle cx="128" cy="476" r="8" fill="none" stroke="#e78aa8" stroke-width="6"/>
  for chair in 0..4 {
    <rect x={36 + chair * 35} y="542" width="16" height="36" rx="4" fill="#8f90b0"/>
  }
  <Roof x={218} y={410} width={210} height={220} color="#6a4552"/>
  <circle class="shadow" cx="372" cy="486" r="36"/>
  <circle cx="362" cy="474" r="36" fill="#94684f"/>
  for plank in 0..6 {
    <path
      d="M-36 0h72"
      stroke="#6b4839"
      stroke-width="2"
      transform="translate(362 474) rotate({plank * 30})"
    />
  }
  <Vent x={258} y={452}/>
  <Vent x={258} y={490}/>
  for pane in 0..3 {
    <rect class="skylight" x={246 + pane * 54} y="546" width="46" height="30" rx="2"/>
  }
}

view BallCourt() {
  <rect x="648" y="408" width="452" height="212" rx="12" fill="#22484a"/>
  <rect x="668" y="426" width="312" height="160" rx="6" fill="#35507c"/>
  <g class="court" transform="translate(824 506)">
    <rect x="-144" y="-68" width="288" height="136"/>
    <circle class="painted" r="22"/>
    <path d="M0 -68v136"/>
    for degrees in [0, 180] {
      <g transform="rotate({degrees})">
        <path d="M-144 -58h26a58 58 0 0 1 0 116h-26"/>
        <path class="painted" d="M-144 -18h48a18 18 0 0 1 0 36h-48z"/>
      </g>
    }
  </g>
}
