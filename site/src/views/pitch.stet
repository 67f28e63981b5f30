// The squad standing round the center circle, with a line between each two whose notes overlap.

import math { pi }
import ../rules/overlap { Pair }
import ../screens
import ../store

const ring_radius = 150.0

data Point { x: F64, y: F64 }

// The first player stands at the top, and the rest follow clockwise.
fn place_of(id: Int, radius: F64) -> Point {
  players = store.squad.players
  at = players.find_where(player => player.id() == id) else 0
  angle = 2.0 * pi * F64(at) / F64(players.size)
  Point { x: radius * angle.sin(), y: -radius * angle.cos() }
}

// Each line bends toward the middle, so that one between neighbors can be seen.
fn path_of(pair: Pair) -> Text {
  (from, to) = (place_of(pair.first, ring_radius), place_of(pair.second, ring_radius))
  bend = Point { x: (from.x + to.x) * 0.2, y: (from.y + to.y) * 0.2 }
  "M {from.text()} Q {bend.text()} {to.text()}"
}

fn Point.text(self) -> Text { "{@x.to_fixed(1)} {@y.to_fixed(1)}" }

pub view Pitch(one: Int, other: Int) {
  <svg
    viewBox="-250 -200 500 400"
    role="img"
    aria-label="Which notes overlap. The list below has the same pairs."
  >
    <g class="chalk">
      <line x1="0" y1="-200" x2="0" y2="200"/>
      <circle r={ring_radius}/>
      <circle r="2"/>
    </g>
    // The pairs that matter most are drawn last, so that they lie on top.
    for pair in store.review.pairs.reversed() key (pair.first, pair.second) {
      <path
        class.too-alike={pair.is_too_alike()}
        class.siblings={pair.are_siblings}
        class.chosen={pair.includes(one) and pair.includes(other)}
        role="presentation"
        d={path_of(pair)}
        stroke-width={1.5 + F64(pair.percent) / 8.0}
        on.click={screens.compare(pair.first, pair.second)}
      >
        <title>
          "{store.squad.name_of(pair.first)} and {store.squad.name_of(pair.second)}: {pair.percent}%"
        </title>
      </path>
    }
    for draft in store.review.drafts key draft.id() {
      <Marker
        id={draft.id()}
        is_blank={draft.is_blank()}
        is_chosen={draft.id() == one or draft.id() == other}
      />
    }
  </svg>
}

view Marker(id: Int, is_blank: Bool, is_chosen: Bool) {
  (spot, label) = (place_of(id, ring_radius), place_of(id, ring_radius + 20.0))
  anchor: Literal = if label.x > 20.0 {
    "start"
  } else if label.x < -20.0 {
    "end"
  } else {
    "middle"
  }

  <g class="marker" class.blank={is_blank} class.chosen={is_chosen}>
    <circle cx={spot.x} cy={spot.y} r="8"/>
    <text x={label.x} y={label.y} text-anchor={anchor}>{store.squad.name_of(id)}</text>
  </g>
}
