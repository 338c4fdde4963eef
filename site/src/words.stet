// How the page puts numbers and places into words.
import ./rules/grid { Flight, Landing }
import ./rules/place { Place }
import ./rules/plan { Plan }
import ./rules/stairs { Stairs }
import ./rules/status { Status, court_status, mark_status }

pub fn signed(number: Int) -> Text {
  if number > 0 { "+{number}" } else if number < 0 { "−{-number}" } else { "0" }
}

// The terms of a sum, each with its sign.
pub fn terms_of(numbers: [Int]) -> List<Text> {
  List.filled_by(numbers.size, i => {
    sign = if numbers[i] < 0 { "−" } else if i > 0 { "+" } else { "" }
    if i > 0 { "{sign} {numbers[i].abs()}" } else { "{sign}{numbers[i].abs()}" }
  })
}

expect terms_of([-3, 0, -2, 4]) == ["−3", "+ 0", "− 2", "+ 4"]

// What a screen reader says of a place. Rows and columns count from 1.
pub fn describe(plan: Plan, stairs: Stairs, place: Place) -> Text {
  match place {
    :flight(flight) => "Flight {flight.axis.name} from landing {position(flight.start())}: {slope_of(stairs, flight)}"
    :court(court) => {
      status = remark(court_status(plan, stairs, court))
      "Court {court.row + 1}, {court.column + 1}: clue {signed(plan.clue(court))}{status}"
    }
    :landing(landing) => {
      mark = plan.marks.get(landing) else return "Landing {position(landing)}"
      "Landing {position(landing)}: {mark.name}{remark(mark_status(plan, stairs, landing))}"
    }
  }
}

fn position(landing: Landing) -> Text { "{landing.row + 1}, {landing.column + 1}" }

fn slope_of(stairs: Stairs, flight: Flight) -> Str {
  match stairs.slope(flight.forward()) {
    none => "open"
    some(:level) => "level"
    some(:up) => if flight.axis == :east { "climbs east" } else { "climbs south" }
    some(:down) => if flight.axis == :east { "climbs west" } else { "climbs north" }
  }
}

table remark(status: Status) -> Str {
  :open   => ""
  :met    => ", met"
  :broken => ", broken"
}
