// The list of every level, for choosing one.
import icons { Icon }
import widgets/dialog { Dialog }
import ../current
import ../game
import ../rules/levels { Level, Wing }
import ../saves

pub view Book(on.close) {
  <Dialog class="book" aria-label="Puzzles" on.close={on.close()}>
    <header>
      <h2>"Puzzles"</h2>
      <button class="ghost icon" aria-label="Close" on.click={on.close()}>
        <Icon name={icons.x}/>
      </button>
    </header>
    for wing in Wing.all {
      levels = wing.all_levels()
      <section>
        <h3>
          {wing.title}
          <small>{wing.blurb}</small>
          <span class="score">
            "{levels.count(level => saves.progress.has_solved(level))} of {levels.size}"
          </span>
        </h3>
        <div class="levels">
          for level in levels key level.number {
            <button
              class={standing(level)}
              aria-label="{level.title()}, {standing(level)}"
              aria-current={level == current.level}
              autofocus={level == current.level}
              on.click={
                game.open(level)
                on.close()
              }
            >
              "{level.number}"
            </button>
          }
        </div>
      </section>
    }
  </Dialog>
}

fn standing(level: Level) -> Literal {
  if saves.progress.has_solved(level) { return "solved" }
  if saves.progress.has_begun(level) { "begun" } else { "new" }
}
