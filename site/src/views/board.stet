// The picture that's played on.
import ../drawing/camera { Camera }
import ../drawing/layout { Layout }
import ../game
import ../motion { ease }
import ../pointer
import ./advice { Glow }
import ./building { Building }
import ./markings { Markings }
import ./rope { Rope }
import ./targets { Targets }

// Give it the level as its key, since what it remembers suits only one grid.
pub view Board() {
  live settled = Layout.of(game.plan.grid, game.stairs)
  live camera = Camera { grid: game.plan.grid }

  var layout = Layout.of(game.plan.grid, game.stairs)

  // When a flight is set, the landings slide to where they have to be.
  task settle {
    restart on @settled

    from = copy @layout
    if from != @settled {
      await ease(220ms, share => @layout = from.toward(@settled, share))
    }
  }

  <svg
    id="board"
    class="board"
    viewBox={@camera.frame().view_box()}
    style.max-width="{@camera.frame().size.x * 2.0}px"
    role="group"
    aria-label="The courts"
    on.pointermove={pointer.follow(event)}
    on.pointerup={pointer.release(event)}
    on.pointercancel={pointer.release(event)}
  >
    <g transform={@camera.transform()}>
      <Building
        plan={game.plan}
        stairs={game.stairs}
        layout={@layout}
        plinth_height={@camera.plinth_height()}
      />
      <Markings plan={game.plan} stairs={game.stairs} layout={@layout}/>
      <Rope layout={@layout}/>
      if game.hint is some(hint) { <Glow hint={hint} layout={@layout}/> }
      <Targets layout={@layout}/>
    </g>
  </svg>
}
