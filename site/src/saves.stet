// Keeps the player's progress in the browser, through a crash and the same in every tab.
// rules/progress.stet says what the three saved formats are, and which slot holds each.
import storage
import ./rules/board { Board }
import ./rules/grid { Grid }
import ./rules/levels { Level }
import ./rules/progress { Progress }

// After a crash this opens as an old copy. The last one comes back a moment later, and replaces
// whatever has been saved in between.
live saved = storage.slot("timed-progress", Progress {}, area: :unsent, on.outside_change: hear())

// The untimed save, which is only read, and what it was when it was last brought along.
// They share an area, so that a crash takes them back together.
live untimed = storage.slot("progress", Progress {}, on.outside_change: bring_along())
live seen = storage.slot("progress-seen", Progress {})

// The latest that this tab has known of each board. Every copy from storage is merged with it.
pub var progress = at_first()

var opened_at = @progress.next_time(Clock.now().ms())

// Whether any tab has played or chosen a level since this one opened.
pub live has_new_play = @progress.last_level_time >= @opened_at

// How often progress has come from outside this tab. The game watches this, and catches up.
pub var arrivals = 0

// A save may be how this tab first hears of another's, and `hear` then runs in the middle of it.
var is_saving = false

task keep_the_untimed_save { bring_along() }

pub fn record(level: Level, grid: Grid, board: Board, is_solved: Bool) {
  now = read_clock()
  save(it => it.record(level, grid, board, is_solved, now))
}

pub fn choose(level: Level) {
  now = read_clock()
  save(it => it.choose(level, now))
}

// It may have been set back since the page opened.
fn read_clock() -> Int { max(Clock.now().ms(), @opened_at) }

fn at_first() -> Progress {
  var first = copy @saved.value
  first.bring_along(@untimed.value, @seen.value)
  first
}

fn bring_along() {
  current = copy @untimed.found else return
  earlier = copy @seen.value
  if current == earlier { return }
  save(it => it.bring_along(current, earlier))
  if not @saved.has_failed { @seen.set(current) }
  @arrivals += 1
}

// Another tab has saved, or what a crash took has come back. Either may lack something.
fn hear() {
  if @is_saving { return }
  known = replace(edit @progress, @saved.value)
  @progress.merge(known)
  if @progress != @saved.value {
    save(_ => {})
  }

  @arrivals += 1
}

fn save(change: pure fn(edit Progress)) {
  known = copy @progress
  @is_saving = true
  @saved.change(it => {
    it.merge(known)
    change(edit it)
  })

  @is_saving = false
  @progress = @saved.value
}
