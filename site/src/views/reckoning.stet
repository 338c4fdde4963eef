// The lasso's sums, and what follows from them.
import icons { Icon }
import ../current
import ../game
import ../rules/stairs { Slope }
import ../rules/ways { Outlook }
import ../words { signed, terms_of }

pub view Reckoning() {
  live clues = game.lasso.courts.map(court => Int(current.plan.clue(court)))
  live open = game.sums.open.size
  live offered = if game.forced is none { game.settled.slopes.size } else { @open }

  <section class="note reckoning {game.tension.name}">
    <header>
      <h2>"Lasso round {@clues.size.with_noun("court", "courts")}"</h2>
      <button class="ghost icon small" aria-label="Drop the lasso" on.click={game.drop_lasso()}>
        <Icon name={icons.x}/>
      </button>
    </header>
    <dl>
      <div>
        <dt>
          "Clues inside"
          if @clues.size > 1 {
            <small>
              for i, term in terms_of(@clues) key i {
                if i > 0 { " " }
                <span class="term">{term}</span>
              }
            </small>
          }
        </dt>
        <dd>{signed(game.sums.total)}</dd>
      </div>
      <div><dt>"Gained along the rope"</dt><dd>{signed(game.sums.gained)}</dd></div>
      <div>
        <dt>"Left for {@open.with_noun("open flight", "open flights")}"</dt>
        <dd>{signed(game.sums.missing())}</dd>
      </div>
    </dl>
    <p class="verdict" class.no-way={game.outlook == :no_way}>{verdict(@open)}</p>
    if @offered > 0 {
      <button class="primary" on.click={game.pull_lasso()}>
        if @offered == 1 { "Set that flight" } else { "Set those {@offered} flights" }
      </button>
    }
  </section>
}

fn verdict(open: Int) -> Text {
  if game.outlook is some(outlook) { return verdict_on_jottings(outlook) }
  if game.forced is some(move) {
    flights = if open == 1 { "Its last flight" } else { "Every open flight" }
    return "The rope is taut. {flights} must {duty(move.slope)}."
  }

  match game.tension {
    :hopeless => "This can’t add up. A flight along the rope must be wrong."
    :complete => "It all adds up."
    else => "The rope is slack, so it forces nothing yet. Try other courts."
  }
}

fn verdict_on_jottings(outlook: Outlook) -> Text {
  match outlook {
    :no_way => "There’s no way to add up. A jotting or a flight along the rope is wrong."
    :nothing_yet => "The jottings settle nothing yet."
    :settles(flights) => {
      slopes = game.sums.open.filter_map(walk => flights.slope(walk))
      if slopes is [only] {
        "The jottings settle the flight in gold. It must {duty(only)}."
      } else {
        "The jottings settle the flights in gold. Each shows the slope it must have."
      }
    }
  }
}

table duty(slope: Slope) -> Str {
  :up    => "climb as you follow the rope"
  :down  => "descend as you follow the rope"
  :level => "be level"
}
