// The list of every level, for choosing one.
import ../current
import ../game
import ../rules/levels { Level, Wing }
import ../saves
import ./titled_dialog { TitledDialog }

pub view Book(on.close) {
  <TitledDialog class="book" title="Puzzles" on.close={on.close()}>
    for wing in Wing.all {
      levels = wing.all_levels()
      <section>
        <h3>
          {wing.title}
          <small>{wing.blurb}</small>
          <span class="score">
            "{levels.count(level => saves.progress.has_solved(level))} of {levels.size}"
          </span>
        </h3>
        <div class="levels">
          for level in levels key level.number {
            <button
              class={standing(level)}
              aria-label="{level.title()}, {standing(level)}"
              aria-current={level == current.level}
              autofocus={level == current.level}
              on.click={
                game.open(level)
                on.close()
              }
            >
              "{level.number}"
            </button>
          }
        </div>
      </section>
    }
  </TitledDialog>
}

fn standing(level: Level) -> Literal {
  if saves.progress.has_solved(level) { return "solved" }
  if saves.progress.has_begun(level) { "begun" } else { "new" }
}
