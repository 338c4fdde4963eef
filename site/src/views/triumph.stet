// What the page says beside a solved puzzle.
import icons { Icon }
import ../bells
import ../current
import ../finale
import ../game
import ../words { signed }

pub view Triumph() {
  live gain = game.stairs.gain(finale.circuit)

  <section class="note triumph">
    <h2>"Solved. It can’t be built."</h2>
    <p>
      "The monks have found a loop of {finale.circuit.size} flights that never goes down. "
      "Each lap takes them {@gain} higher, and back to where they began."
    </p>
    <dl>
      <div><dt>"Climbed so far"</dt><dd>{signed(finale.climbed)}</dd></div>
      <div><dt>"Nearer to heaven"</dt><dd>"0"</dd></div>
    </dl>
    if current.level.next() is some(next) {
      <button class="primary" on.click={game.open(next)}>
        "On to {next.title()}"<Icon name={icons.arrow_right}/>
      </button>
    } else {
      <p>"That was the last puzzle in the book. The monks will go on without you."</p>
    }
    <div class="choices">
      <button class="ghost" on.click={finale.toggle_plan()}>
        if finale.shows_plan { "See the monks" } else { "See the plan" }
      </button>
      <button class="ghost" disabled={finale.shows_plan} on.click={finale.toggle_rest()}>
        if finale.is_resting { "Let them walk" } else { "Let them rest" }
      </button>
      <button class="ghost bells" on.click={bells.toggle()}>
        if bells.is_on {
          <Icon name={icons.bell_off}/>"Still the bells"
        } else {
          <Icon name={icons.bell}/>"Ring a scale that rises for ever"
        }
      </button>
    </div>
  </section>
}
