// Where the monks are as they go round and round.
import ../rules/grid { Walk }
import ../rules/stairs { Stairs }
import ./layout { Layout, half_walkway, pitch }
import ./masonry { heading }
import ./point { Point, polygon }

pub data Monk { feet: Point, heading: Point }

// The monks are evenly spaced round the circuit, and the first has walked this many flights.
pub fn procession(layout: Layout, circuit: [Walk], walked: F64) -> List<Monk> {
  count = circuit.size + 2
  spacing = F64(circuit.size) / F64(count)
  List.filled_by(count, i => monk_at(layout, circuit, walked + F64(i) * spacing))
}

// Each walk crosses half a landing, then the flight, and then half of the next landing.
fn monk_at(layout: Layout, circuit: [Walk], walked: F64) -> Monk {
  walk = circuit[whole_flights(walked) % circuit.size]
  (ahead, distance) = (heading(walk), (walked - walked.floor()) * pitch)
  [foot, head] = ends_of(layout, walk)
  length = pitch - 2.0 * half_walkway
  on_stairs = (distance - half_walkway).clamp(0.0, length)
  on_landing = distance - half_walkway - on_stairs
  Monk { feet: foot.toward(head, on_stairs / length) + ahead * on_landing, heading: ahead }
}

pub fn whole_flights(walked: F64) -> Int {
  walked.floor().to_int() else panic("it's a small number")
}

// How far the first monk has climbed after this many flights.
pub fn height_climbed(stairs: Stairs, circuit: [Walk], flights: Int) -> Int {
  flights / circuit.size * stairs.gain(circuit) + stairs.gain(circuit[..flights % circuit.size])
}

// The circuit's center line, as an SVG path.
pub fn trail(layout: Layout, circuit: [Walk]) -> Text {
  polygon(circuit.flat_map(walk => ends_of(layout, walk) + [layout.at(walk.to())]))
}

// Where a walk leaves one landing, and where it reaches the next.
fn ends_of(layout: Layout, walk: Walk) -> [Point; 2] {
  inset = heading(walk) * half_walkway
  [layout.at(walk.from()) + inset, layout.at(walk.to()) - inset]
}
