// The level that's open, and where its board comes from: the player's own save, or a link.
//
// A link's board lives in the address, and nothing is saved while it's there. So a look at a
// friend's board doesn't cost the player their own. It stays through reloads and other tabs' moves,
// until `save` or `choose` takes it out of the address.
import router
import ./rules/board { Board }
import ./rules/levels { Level }
import ./rules/link { read_code }
import ./saves

live level_in_address = Level.from_id(router.query("puzzle") else "")
live code_in_address = router.query("b")

pub var level = @level_in_address else saves.progress.latest()
pub live puzzle = @level.puzzle()
pub live plan = @puzzle.plan

live linked_board: Board? = if @level_in_address == @level and @code_in_address is some(code) {
  read_code(@level, @plan, code)
} else {
  none
}

pub live has_linked_board = @linked_board is not none
pub live has_unreadable_link = @code_in_address is not none and not @has_linked_board

// The player's own board, if they have one that a move on the link's board would replace.
pub live board_at_stake: Board? = {
  brought = try @linked_board
  own = own_board()
  if own.is_empty() or own == brought { none } else { own }
}

fn own_board() -> Board { saves.progress.board(@level, @plan.grid) }

pub fn opening_board() -> Board { @linked_board else own_board() }

// Whether this is the player's own board just as it's saved, with no link's in its place.
pub fn is_up_to_date(board: Board) -> Bool { not @has_linked_board and own_board() == board }

pub fn save(board: Board, is_solved: Bool) {
  // Otherwise a reload would bring the link's board back over this move.
  if @code_in_address is not none { make_address_plain(@level) }
  saves.record(@level, @plan.grid, board, is_solved)
}

// Puts the player's choice in the save and the address. Choosing a link's level keeps its board.
pub fn choose(chosen: Level) {
  saves.choose(chosen)
  if chosen != @level or not @has_linked_board { make_address_plain(chosen) }
}

fn make_address_plain(shown: Level) { router.replace("?puzzle={shown.id()}") }

// After a crash, a tab whose address names no level learns late which one it should have opened.
pub fn level_to_resume() -> Level {
  if @level_in_address is none and not saves.has_new_play {
    saves.progress.latest()
  } else {
    @level
  }
}

// Only game.stet calls this, since the board has to change with the level.
pub fn switch_to(next: Level) { @level = next }
