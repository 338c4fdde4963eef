// What's painted on the building: its clues, its marks, and a sign on each flight that's set or
// has a jotting.
import ../drawing/layout { Layout }
import ../drawing/masonry { heading }
import ../drawing/point { Point, placed }
import ../rules/board { Board }
import ../rules/grid { Flight }
import ../rules/plan { Mark, Plan }
import ../rules/stairs { Slope, Stairs }
import ../rules/status { court_status, mark_status }
import ../words { signed }

// The rope draws the jottings of the flights that are `settled`, to make room for its own sign.
pub view Markings(plan: Plan, board: Board, settled: Stairs, layout: Layout, shows_laps: Bool) {
  <g class="markings" aria-hidden="true">
    for i, court in plan.grid.courts() key i {
      center = layout.center(court)
      status = court_status(plan, board.stairs, court)
      if shows_laps {
        <g class="lap" transform="translate({center.svg()}) scale(1.65)">
          <LapSign/>
        </g>
      }
      if status == :broken {
        <circle class="fault" cx={center.x} cy={center.y} r="24"/>
      }
      <text class="clue {status.name}" x={center.x} y={center.y}>{signed(plan.clue(court))}</text>
    }
    for i, flight in plan.grid.flights() key i {
      slope = board.stairs.slope(flight.forward()) else continue
      uphill = heading(if slope == :down { flight.backward() } else { flight.forward() })
      <g class="sign" transform={placed(layout.middle(flight), uphill)}>
        if slope == :level { <LevelSign/> } else { <UphillSign/> }
      </g>
    }
    for i, flight in plan.grid.flights() key i {
      ruled_out = board.jotting(flight.forward()) else continue
      if settled.is_open(flight) {
        <Jotting flight={flight} center={layout.middle(flight)} ruled_out={ruled_out}/>
      }
    }
    for i, landing in plan.marks.keys() key i {
      <g
        class="mark {mark_status(plan, board.stairs, landing).name}"
        transform="translate({layout.at(landing).svg()})"
      >
        <MarkSign mark={plan.marks[landing]}/>
      </g>
    }
  </g>
}

// It lies along its flight. `ruled_out` is for someone who walks that forward.
pub view Jotting(flight: Flight, center: Point, ruled_out: Slope) {
  <g transform={placed(center, heading(flight.forward()))}><JottingSign ruled_out={ruled_out}/></g>
}

// Each sign is drawn at the origin, and this one points east.
pub view UphillSign() { <path class="uphill" d="M-10 -10L12 0L-10 10L-5 0Z"/> }

// A clockwise arrow that goes nearly all the way round.
pub view LapSign() {
  <path class="circling" d="M8 -15A17 17 0 1 1 -9 -14.5M-14 -15.3L-8.6 -14.7L-10.4 -9.6"/>
}

pub view LevelSign() { <path class="level" d="M-9 -3.5H9M-9 3.5H9"/> }

// The two slopes that are left for a flight that runs east, side by side. An arrow is at the end
// that it points to.
pub view JottingSign(ruled_out: Slope) {
  <g class="jotting">
    if ruled_out == :down {
      <path class="may-be-level" d="M-22 -4.5H-6M-22 4.5H-6"/>
    } else {
      <path class="may-climb" d="M-4 -9.5L-24 0L-4 9.5L-8 0Z"/>
    }
    if ruled_out == :up {
      <path class="may-be-level" d="M22 -4.5H6M22 4.5H6"/>
    } else {
      <path class="may-climb" d="M4 -9.5L24 0L4 9.5L8 0Z"/>
    }
  </g>
}

pub view MarkSign(mark: Mark) {
  match mark {
    :peak => {
      <circle class="peak" r="17"/>
      <path class="star" d="M0 -14L3.6 -3.6L14 0L3.6 3.6L0 14L-3.6 3.6L-14 0L-3.6 -3.6Z"/>
    }
    :pit => {
      <rect class="pit" x="-15" y="-15" width="30" height="30" rx="2"/>
      <rect class="ledge" x="-9" y="-9" width="20" height="20"/>
      <rect class="depths" x="-3" y="-3" width="11" height="11"/>
    }
  }
}
