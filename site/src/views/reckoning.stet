// The lasso's sums, and what follows from them.
import icons { Icon }
import ../current
import ../game
import ../notes_in_sight { NotePart }
import ../rules/stairs { Slope }
import ../words { signed, terms_of }

pub view Reckoning() {
  live clues = game.lasso.courts.map(court => Int(current.plan.clue(court)))
  live open = game.sums.open.size
  live offered = game.offered.slopes.size

  <section class="note reckoning {game.tension.name}" data-part={NotePart.lasso_note.name}>
    <header>
      <h2>"Lasso round {@clues.size.with_noun("court", "courts")}"</h2>
      <button class="ghost icon small" aria-label="Drop the lasso" on.click={game.drop_lasso()}>
        <Icon name={icons.x}/>
      </button>
    </header>
    <dl data-part={NotePart.lasso_sums.name}>
      <div>
        <dt>
          "Clues inside"
          if @clues.size > 1 {
            <small>
              for i, term in terms_of(@clues) key i {
                if i > 0 { " " }
                <span class="term">{term}</span>
              }
            </small>
          }
        </dt>
        <dd>{signed(game.sums.total)}</dd>
      </div>
      <div><dt>"Gained along the rope"</dt><dd>{signed(game.sums.gained)}</dd></div>
      <div>
        <dt>"Left for {@open.with_noun("open flight", "open flights")}"</dt>
        <dd>{signed(game.sums.missing())}</dd>
      </div>
    </dl>
    <p class="verdict" class.no-way={game.verdict == :jotted(:no_way)}>{verdict_in_words()}</p>
    if @offered > 0 {
      <button class="primary" data-part={NotePart.lasso_button.name} on.click={game.pull_lasso()}>
        if @offered == 1 { "Set that flight" } else { "Set those {@offered} flights" }
      </button>
    }
  </section>
}

fn verdict_in_words() -> Text {
  // These are the slopes that are offered, as they're met by following the rope.
  slopes = game.sums.open.filter_map(walk => game.offered.slope(walk))
  match (game.verdict, slopes[..]) {
    (:hopeless, _) => "This can’t add up. A flight along the rope must be wrong."
    (:complete, _) => "It all adds up."
    (:taut(_), [only]) => "The rope is taut. Its last flight must {duty(only)}."
    (:taut(_), _) => "The rope is taut. Every open flight must {duty(slopes[0])}."
    (:slack, _) => "The rope is slack, so it forces nothing yet. Try other courts."
    (:jotted(:no_way), _) =>
      "There’s no way to add up. A jotting or a flight along the rope is wrong."
    (:jotted(:nothing_yet), _) => "The jottings settle nothing yet."
    (:jotted(:settles(_)), [only]) =>
      "The jottings settle the flight in gold. It must {duty(only)}."
    (:jotted(:settles(_)), _) =>
      "The jottings settle the flights in gold. Each shows the slope it must have."
  }
}

table duty(slope: Slope) -> Str {
  :up    => "climb as you follow the rope"
  :down  => "descend as you follow the rope"
  :level => "be level"
}
