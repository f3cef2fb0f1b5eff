// The empty apartment: two walls and a floor, on a wind-up base.
import ../day/errands
import ./camera { outline, plane, point }
import ./daylight
import ./solids { Solid, block, paint, roll }

const wall_height = 1.8
const wall_depth = 0.14
const base_height = 0.56

const structure: List<Solid> = [
  block((-wall_depth, 5.1), (-wall_depth, 4.1), (-base_height, -0.1), paint(186, 38, 36)),
  block((-wall_depth, 5.1), (-wall_depth, 4.1), (-0.1, 0.0), paint(28, 42, 50)),
  block((-wall_depth, 5.0), (-wall_depth, 0.0), (0.0, wall_height), paint(36, 70, 99)),
  block((-wall_depth, 0.0), (0.0, 4.0), (0.0, wall_height), paint(26, 72, 100)),
]

pub const floor_plane: Text =
  plane(point(0.0, 0.0, 0.0), point(1.0, 0.0, 0.0), point(0.0, 1.0, 0.0))

// All of the room that night falls on.
pub const silhouette: Text = outline([
  point(-wall_depth, -wall_depth, wall_height),
  point(5.0, -wall_depth, wall_height),
  point(5.0, -wall_depth, 0.0),
  point(5.1, -wall_depth, 0.0),
  point(5.1, -wall_depth, -0.1),
  point(5.1, 4.1, -0.1),
  point(-wall_depth, 4.1, -0.1),
  point(-wall_depth, 4.1, 0.0),
  point(-wall_depth, 4.0, 0.0),
  point(-wall_depth, 4.0, wall_height),
])

// The solids have to be in order from back to front.
pub view Solids(solids: [Solid]) {
  for i, face in solids.flat_map(solid => solid.faces()) key i {
    <polygon
      class="face"
      points={face.outline}
      style.color="hsl({face.paint.hue} {face.paint.saturation}% {face.paint.lightness}%)"
    />
  }
}

// `door_swing` runs from 0 for shut to 1 for wide open.
pub view Shell(minute: F64, door_swing: F64) {
  <g aria-hidden="true">
    <Solids solids={structure}/>
    <g transform={plane(point(0.0, 0.0, wall_height), point(1.0, 0.0, 0.0), point(0.0, 0.0, -1.0))}>
      <rect class="wainscot" y="124" width="500" height="56"/>
      <Door swing={door_swing}/>
      <Clock minute={minute}/>
      <Pictures/>
    </g>
    <g
      transform={plane(point(0.0, 4.0, wall_height), point(0.0, -1.0, 0.0), point(0.0, 0.0, -1.0))}
    >
      <rect class="wainscot shaded" y="124" width="400" height="56"/>
      <Outlook minute={minute}/>
    </g>
    <g transform={plane(point(0.0, 4.1, -0.1), point(1.0, 0.0, 0.0), point(0.0, 0.0, -1.0))}>
      <rect class="plaque" x="150" y="9" width="200" height="28" rx="5"/>
      <text class="plaque-text" x="250" y="29">"No. 20 · FOLD AWAY"</text>
    </g>
    <WindingKey turns={minute / 45.0}/>
  </g>
}

view Door(swing: F64) {
  <rect class="door-frame" x="204" y="22" width="92" height="158" rx="3"/>
  <rect class="hallway" x="212" y="30" width="76" height="150"/>
  <g transform="translate(212 30) scale({1.0 - 0.85 * swing} 1)">
    <rect class="door" width="76" height="150"/>
    <rect class="door-panel" x="12" y="14" width="52" height="50" rx="3"/>
    <rect class="door-panel" x="12" y="88" width="52" height="48" rx="3"/>
    <circle class="brass" cx="65" cy="76" r="5"/>
  </g>
}

view Clock(minute: F64) {
  live since_midnight = minute + F64(errands.time_of_day(0))

  <g class="clock" transform="translate(400 56)">
    <circle r="33"/>
    for hour in 0..12 {
      <path class="tick" d="M 0 -26 v 4" transform="rotate({hour * 30})"/>
    }
    <path class="hand hour" d="M 0 2 V -15" transform="rotate({@since_midnight / 2.0})"/>
    <path class="hand" d="M 0 3 V -23" transform="rotate({@since_midnight * 6.0})"/>
  </g>
}

view Pictures() {
  <g class="picture" transform="translate(52 30)">
    <rect width="66" height="52" rx="2"/>
    <path d="M 7 45 L 26 20 L 37 34 L 45 26 L 59 45 Z" fill="#5d9c8c"/>
    <circle cx="49" cy="15" r="5" fill="#e9a03b"/>
  </g>
  <g class="picture" transform="translate(132 44)">
    <rect width="34" height="44" rx="2"/>
    <circle cx="17" cy="22" r="9" fill="#d9705f"/>
  </g>
}

// The window, with the town beyond it.
view Outlook(minute: F64) {
  live sky = daylight.sky(minute)
  live darkness = daylight.darkness(minute)

  <g transform="translate(110 26)">
    <rect width="180" height="84" fill="rgb({@sky.0} {@sky.1} {@sky.2})"/>
    <circle cx="136" cy={24.0 + 34.0 * @darkness} r="12" fill="#ffd66b" opacity={1.0 - @darkness}/>
    <path d="M 48 12 a 13 13 0 1 0 12 19 a 11 11 0 0 1 -12 -19" fill="#fff6d6" opacity={@darkness}/>
    <path
      class="town"
      d="M 0 84 V 60 h 22 v -12 h 20 v 20 h 16 v -14 l 12 -9 l 12 9 v 10 h 24 v -18 h 22 v 14 h 18 v 8 h 14 v -16 h 20 V 84 Z"
    />
    <path class="window-frame" d="M 0 0 H 180 V 84 H 0 Z M 90 0 V 84"/>
    <path
      class="curtain"
      d="M -20 -8 H 16 Q 14 44 -4 62 L 0 96 H -20 Z M 200 -8 H 164 Q 166 44 184 62 L 180 96 H 200 Z"
    />
    <path class="rail" d="M -28 -8 H 208"/>
  </g>
}

view WindingKey(turns: F64) {
  brass = paint(44, 80, 62)
  (y, z) = (2.0, -0.32)
  wings = [y - 0.21, y + 0.21].map(
    side => block((5.36, 5.66), (side - 0.17, side + 0.17), (z - 0.03, z + 0.03), brass)
  )
  parts = [roll((5.1, 5.14), y, z, 0.13, brass), roll((5.14, 5.6), y, z, 0.05, brass)] + wings

  <Solids solids={solids.back_to_front(parts.map(part => part.tipped(y, z, turns + 0.2)))}/>
}
