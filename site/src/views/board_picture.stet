// The picture that's played on.
import ../current
import ../drawing/camera { Camera }
import ../drawing/layout { Layout }
import ../finale
import ../focus
import ../game
import ../hints
import ../motion { ease }
import ../pointer
import ../rules/grid { east }
import ../rules/place { Place }
import ./advice { Glow }
import ./building { Building, Plinth }
import ./markings { Markings }
import ./monks { Monks }
import ./rope { Rope }
import ./targets { Targets }

// A small puzzle is drawn no larger than this many pixels to a unit.
const largest_scale = 2.3

// Give it the level as its key, since what it remembers suits only one grid.
pub view BoardPicture() {
  live gentle = Layout.of(current.plan.grid, game.stairs)
  live destination = if finale.is_on_show { @gentle.in_high_relief() } else { @gentle }
  live camera = Camera { grid: current.plan.grid, tilt: finale.tilt }
  live is_playable = not game.is_solved and finale.tilt == 0.0

  var layout = Layout.of(current.plan.grid, game.stairs)

  // Tab stops at this place alone, and the arrow keys move it. It outlasts a win, for an undo.
  var cursor: Place = :flight(east(0, 0))

  // The board holds the focus only while it has no places, and passes it on as soon as it does.
  var holds_focus = false

  // When a flight is set, the landings slide to where they have to be.
  task slide {
    restart on @destination

    from = copy @layout
    if from != @destination {
      await ease(220ms, share => @layout = from.toward(@destination, share))
    }
  }

  <svg
    id="board"
    class="board"
    class.on-show={finale.is_on_show}
    class.playable={@is_playable}
    viewBox={@camera.frame().view_box()}
    style.max-width="{@camera.frame().size.x * largest_scale}px"
    role={if game.is_solved { "img" } else { "group" }}
    aria-label={if game.is_solved { "The finished stairs" } else { "The courts" }}
    tabindex="-1"
    on.focus={
      @holds_focus = true
      focus.pass_on_from_a_press()
    }
    on.blur={@holds_focus = false}
    on.pointermove={pointer.follow(event)}
    on.pointerup={pointer.release(event)}
    on.pointercancel={pointer.release(event)}
  >
    <g transform={@camera.transform()}>
      <Plinth layout={@layout} height={@camera.plinth_height()}/>
      <Building plan={current.plan} stairs={game.stairs} layout={@layout}/>
      <Markings
        plan={current.plan}
        board={game.board}
        settled={game.settled}
        layout={@layout}
        shows_laps={current.level.wing == :lesson}
      />
      if @is_playable {
        <Rope layout={@layout}/>
        if hints.showing is some(hint) { <Glow hint={hint} layout={@layout}/> }
        <Targets layout={@layout} cursor={edit @cursor} takes_focus={@holds_focus}/>
      }
    </g>
    if finale.has_monks {
      <Monks camera={@camera} layout={@layout} circuit={finale.circuit} walked={finale.walked}/>
    }
  </svg>
}
