// Where a lasso's rope lies: just inside its rim, so that it hides none of the flights.
import ../rules/grid { Walk }
import ./layout { Layout, half_walkway }
import ./masonry { heading }
import ./point { Point }

const inset = half_walkway + 5.0

// The length of rope beside one walk of a rim.
pub data Strand { from: Point, to: Point }

pub fn Strand.of(layout: Layout, rim: [Walk], walk: Walk) -> Strand {
  (ahead, inward) = (heading(walk), heading(walk).turned_right())

  // Where the rim touches itself at a corner, the rope keeps to the court that it's in.
  next = rim.filter(other => other.from() == walk.to()).map(other => heading(other).dot(inward))
  last = rim.filter(other => other.to() == walk.from()).map(other => -heading(other).dot(inward))
  Strand {
    from: layout.at(walk.from()) + (inward + ahead * sharpest(last)) * inset,
    to: layout.at(walk.to()) + (inward - ahead * sharpest(next)) * inset,
  }
}

pub fn Strand.middle(self) -> Point { @from.toward(@to, 0.5) }

// A turn is 1 to the right, which shortens a strand, 0 straight on, or -1 to the left.
fn sharpest(turns: [F64]) -> F64 { turns.max() else panic("a rim is closed") }
