// What the page says of links to boards.
import ../game

// It shows from when a link is opened until the first move.
pub view LinkNote() {
  if game.is_link_unreadable {
    <section class="note link-note unreadable">
      <p role="alert">
        "The page couldn’t read the board in this link, which may have been cut short. The puzzle is open without it."
      </p>
    </section>
  } else if game.is_from_link {
    <section class="note link-note">
      if game.can_undo {
        <p>
          "This board came from a link. Any move on it replaces your own board for this puzzle, which is one Undo further back."
        </p>
        <button on.click={game.go_back()}>"Back to my own board"</button>
      } else {
        <p>"This board came from a link. Play on, and it’s saved as usual."</p>
      }
    </section>
  }
}
