// How the page puts numbers and places into words.
import ./rules/board { Board }
import ./rules/grid { Axis, Flight, Landing }
import ./rules/place { Place }
import ./rules/plan { Plan }
import ./rules/stairs { Stairs }
import ./rules/status { Status, court_status, mark_status }

pub fn signed(number: Int) -> Text {
  if number > 0 { "+{number}" } else if number < 0 { "−{-number}" } else { "0" }
}

// The terms of a sum, each with its sign.
pub fn terms_of(numbers: [Int]) -> List<Text> {
  List.filled_by(numbers.size, i => {
    sign = if numbers[i] < 0 { "−" } else if i > 0 { "+" } else { "" }
    if i > 0 { "{sign} {numbers[i].abs()}" } else { "{sign}{numbers[i].abs()}" }
  })
}

expect terms_of([-3, 0, -2, 4]) == ["−3", "+ 0", "− 2", "+ 4"]

// What a screen reader says of a place. Rows and columns count from 1.
pub fn describe(plan: Plan, board: Board, settled: Stairs, place: Place) -> Text {
  match place {
    :flight(flight) => {
      state = slope_of(board, flight) + offer_of(settled, flight)
      "Flight {flight.axis.name} from landing {position(flight.start())}: {state}"
    }
    :court(court) => {
      status = remark(court_status(plan, board.stairs, court))
      "Court {court.row + 1}, {court.column + 1}: clue {signed(plan.clue(court))}{status}"
    }
    :landing(landing) => {
      mark = plan.marks.get(landing) else return "Landing {position(landing)}"
      "Landing {position(landing)}: {mark.name}{remark(mark_status(plan, board.stairs, landing))}"
    }
  }
}

fn position(landing: Landing) -> Text { "{landing.row + 1}, {landing.column + 1}" }

fn slope_of(board: Board, flight: Flight) -> Text {
  match (board.stairs.slope(flight.forward()), board.jotting(flight.forward())) {
    (some(:level), _) => "level"
    (some(tilted), _) => "climbs {uphill(flight.axis, tilted == :up)}"
    (none, some(:level)) => "open, can’t be level"
    (none, some(tilted)) => "open, can’t climb {uphill(flight.axis, tilted == :up)}"
    (none, none) => "open"
  }
}

// A label gives an offer only where the board shows one, on a flight that the jottings settle.
fn offer_of(settled: Stairs, flight: Flight) -> Text {
  if settled.is_open(flight) { return "" }
  ", offered: {slope_of(Board { stairs: settled }, flight)}"
}

table uphill(axis: Axis, is_forward: Bool) -> Str {
  :east  | true  => "east"
  :east  | false => "west"
  :south | true  => "south"
  :south | false => "north"
}

table remark(status: Status) -> Str {
  :open   => ""
  :met    => ", met"
  :broken => ", broken"
}
