// The ground that the crumb has fallen on.
import math { tau }
import random
import ../rules/plane { Point }
import ./paths { moved_to }

type Kind = clover | tuft | daisy | pebble

data Plant { kind: Kind, placement: Text }

const plants = scattered(230)

// They spiral out by the golden angle, which spreads them evenly and leaves the middle clear. The
// far ones are larger and sparser, since they're only seen from a height.
fn scattered(count: Size) -> List<Plant> {
  var rng = random.new(7)
  kinds: List<Kind> = [:clover, :clover, :clover, :tuft, :tuft, :tuft, :tuft, :daisy, :pebble]
  List.filled_by(count, i => {
    distance = 4300.0 + 22.0 * F64(i) + F64(i * i) / 8.0
    spot = Point(0, 0).toward(tau * 0.381966 * F64(i) + rng.float() / 8.0, distance)
    size = 5 + rng.below(5) + i / 50
    Plant {
      kind: kinds[rng.below(kinds.size)],
      placement: "{moved_to(spot)} rotate({rng.below(360)}) scale({size})",
    }
  })
}

pub view Ground() {
  <radialGradient id="clearing">
    <stop offset="0.35" stop-color="#8db35c"/>
    <stop offset="1" stop-color="#8db35c" stop-opacity="0"/>
  </radialGradient>
  <ellipse fill="url(#clearing)" rx="9000" ry="8000"/>
}

pub view Plants() {
  for i, plant in plants key i {
    <g transform={plant.placement}>
      match plant.kind {
        :clover => <Clover/>
        :tuft => <path
          class="tuft"
          d="M0 0q-8-30-34-44Q-8-38 0-14 0-44 12-62 12-34 6-12q14-20 38-22Q18-22 8 2z"
        />
        :daisy => <Daisy/>
        :pebble => {
          <path class="pebble" d="M-26-4q2-20 26-18 28 2 26 22-2 20-28 18-24-2-24-22z"/>
          <path class="gleam" d="M-16-6q4-9 16-8"/>
        }
      }
    </g>
  }
}

view Clover() {
  for turn in [0, 120, 240] {
    <path class="leaf" transform="rotate({turn})" d="M0 0C-40-24-18-56 0-40 18-56 40-24 0 0v-28"/>
  }
}

view Daisy() {
  for turn in [0, 36, 72, 108, 144] {
    <ellipse class="petal" transform="rotate({turn})" rx="42" ry="8"/>
  }
  <circle class="pollen" r="12"/>
}
