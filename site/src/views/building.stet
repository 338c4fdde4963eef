// The building itself: floors, walls, stairs and landings. It's only a picture, and hears no input.
import ../drawing/layout { Layout, half_walkway, wall_height }
import ../drawing/masonry {
  Span, arcade, face, foundations, near_edge, plinth_edge, square, treads_in_a_flight,
}
import ../drawing/point { Point, polygon }
import ../rules/grid { Axis, east, south }
import ../rules/plan { Plan }
import ../rules/stairs { Slope, Stairs }
import ../rules/status { Status, court_status }

pub view Building(plan: Plan, stairs: Stairs, layout: Layout) {
  <g class="building" aria-hidden="true">
    <path class="foundations" d={foundations(layout)}/>
    for i, court in plan.grid.courts() key i {
      <Floor corners={layout.corners(court)} status={court_status(plan, stairs, court)}/>
    }

    // Reading order is also from back to front, so each piece covers the ones that are behind it.
    for i, landing in plan.grid.landings() key i {
      <Pillar center={layout.at(landing)}/>
      for j, flight in [east(landing.row, landing.column), south(landing.row, landing.column)]
          key j {
        if plan.grid.has_flight(flight) {
          <Steps span={Span.of(layout, flight)} slope={stairs.slope(flight.forward())}/>
        }
      }
    }
  </g>
}

// Draw this before the building. It's a view of its own because it alone grows as the camera
// swings.
pub view Plinth(layout: Layout, height: F64) {
  for axis in Axis.all {
    edge = plinth_edge(layout, axis)
    <path class="wall runs-{axis.name}" d={face(edge, height)}/>
    <path
      class="arcade runs-{axis.name}"
      d={arcade(edge, height)}
      opacity={((height - 20.0) / 50.0).clamp(0.0, 0.85)}
    />
  }
}

view Floor(corners: [Point], status: Status) {
  <path
    class="floor {status.name}"
    d={polygon(corners.map(corner => corner.lowered(wall_height)))}
  />
}

view Pillar(center: Point) {
  for axis in Axis.all {
    <path class="wall runs-{axis.name}" d={face(near_edge(center, axis), wall_height)}/>
  }
  <path class="landing" d={square(center, half_walkway)}/>
}

view Steps(span: Span, slope: Slope?) {
  <g class="flight" data-slope={slope?.name}>
    match slope {
      none => <path class="scaffold" d={span.outline()}/>
      some(:level) => {
        <path class="wall runs-{span.axis.name}" d={span.wall()}/>
        <path class="landing" d={span.outline()}/>
      }
      some(tilted) => {
        <path class="wall runs-{span.axis.name}" d={span.wall()}/>
        <path class="risers runs-{span.axis.name}" d={span.risers()}/>

        // The higher a tread is, the more light it catches.
        for i, tread in span.treads() key i {
          <path
            class="tread height-{if tilted == :up { i } else { treads_in_a_flight - 1 - i }}"
            d={tread}
          />
        }
      }
    }
  </g>
}
