// The stars behind everything. They come from a fixed seed, so they're the same each night.
import random

data Star { x: F64, y: F64, radius: F64, brightness: F64 }

const stars = scatter(140)

// They thin out and fade toward the glow at the horizon.
fn scatter(count: Int) -> List<Star> {
  var rng = random.new(1960)
  List.filled_by(count, _ => {
    depth = rng.float() * rng.float()
    Star {
      x: (rng.float() * 1600.0).round(),
      y: (depth * 1000.0).round(),
      radius: 0.6 + F64(rng.below(4)) / 4.0,
      brightness: (1.0 - depth) * (0.2 + 0.5 * rng.float()),
    }
  })
}

pub view Sky() {
  <svg class="sky" viewBox="0 0 1600 1000" preserveAspectRatio="xMidYMin slice" aria-hidden="true">
    for i, star in stars key i {
      <circle cx={star.x} cy={star.y} r={star.radius} opacity={star.brightness}/>
    }
  </svg>
}
