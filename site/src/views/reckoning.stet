// The lasso's sums, and what follows from them.
import icons { Icon }
import ../game
import ../rules/stairs { Slope }
import ../words { signed, terms_of }

pub view Reckoning() {
  live clues = game.lasso.courts.map(court => Int(game.plan.clue(court)))
  live open = game.sums.open.size

  <section class="note reckoning {game.tension.name}">
    <header>
      <h2>"Lasso round {@clues.size.with_noun("court", "courts")}"</h2>
      <button class="ghost icon small" aria-label="Drop the lasso" on.click={game.drop_lasso()}>
        <Icon name={icons.x}/>
      </button>
    </header>
    <dl>
      <div>
        <dt>
          "Clues inside"
          if @clues.size > 1 {
            <small>
              for i, term in terms_of(@clues) key i {
                if i > 0 { " " }
                <span class="term">{term}</span>
              }
            </small>
          }
        </dt>
        <dd>{signed(game.sums.total)}</dd>
      </div>
      <div><dt>"Gained along the rope"</dt><dd>{signed(game.sums.gained)}</dd></div>
      <div>
        <dt>"Left for {@open.with_noun("open flight", "open flights")}"</dt>
        <dd>{signed(game.sums.missing())}</dd>
      </div>
    </dl>
    <p class="verdict">{verdict(@open)}</p>
    if game.forced is not none {
      <button class="primary" on.click={game.pull_lasso()}>
        if @open == 1 { "Set that flight" } else { "Set those {@open} flights" }
      </button>
    }
  </section>
}

fn verdict(open: Int) -> Text {
  if game.forced is some(move) {
    flights = if open == 1 { "Its last flight" } else { "Every open flight" }
    return "The rope is taut. {flights} must {duty(move.slope)}."
  }

  match game.tension {
    :hopeless => "This can’t add up. A flight along the rope must be wrong."
    :complete => "It all adds up."
    else => "The rope is slack, so it forces nothing yet. Try other courts."
  }
}

table duty(slope: Slope) -> Str {
  :up    => "climb as you follow the rope"
  :down  => "descend as you follow the rope"
  :level => "be level"
}
