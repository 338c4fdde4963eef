import ./drawing/camera { Camera }
import ./drawing/layout { Layout }
import ./rules/levels { Level }
import ./views/building { Building }

view Page() {
  live puzzle = Level { wing: :priory, number: 1 }.puzzle()

  <main class="dark">
    for tilt in [0, 1] {
      camera = Camera { grid: @puzzle.plan.grid, tilt: F64(tilt) }
      <svg viewBox={camera.frame().view_box()} width="620" role="img" aria-label="Endless stairs">
        <g transform={camera.transform()}>
          <Building
            plan={@puzzle.plan}
            stairs={@puzzle.answer}
            layout={Layout.of(@puzzle.plan.grid, @puzzle.answer)}
            plinth_height={camera.plinth_height()}
          />
        </g>
      </svg>
    }
  </main>
}
