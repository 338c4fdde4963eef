// Copying a link to the board, and what the page says when one is opened.
import browser
import icons { Icon }
import widgets/toasts
import ../current
import ../game
import ../rules/link { link_to }
import ../sheets
import ./titled_dialog { TitledDialog }

action copy_link() {
  restart if running

  address = window.location.origin
    + window.location.pathname
    + link_to(current.level, current.plan, game.board)
  notice = if game.is_solved {
    "Link copied. It opens the puzzle unsolved."
  } else {
    "Link copied."
  }

  if await Clipboard.write(address) {
    toasts.show(notice, kind: :success)
  } else {
    sheets.show(:link(address))
  }
}

pub view CopyLink() {
  <button
    class="ghost icon copy-link"
    aria-label="Copy a link to this board"
    on.click={copy_link()}
  >
    <Icon name={icons.link}/><span>"Copy a link to this board"</span>
  </button>
}

pub view LinkToCopy(address: Str, on.close) {
  <TitledDialog class="link-to-copy" title="Copy this link" on.close={on.close()}>
    <p>"The browser won’t let the page use the clipboard, so please copy it by hand."</p>
    <textarea
      aria-label="Link to this board"
      readonly
      autofocus
      value={address}
      on.focus={browser.event_of(event.handle)?.target?.as<HTMLTextAreaElement>()?.select()}
    ></textarea>
  </TitledDialog>
}

// It shows from when a link is opened until the first move.
pub view LinkNote() {
  if current.has_unreadable_link {
    <section class="note link-note unreadable">
      <p role="alert">
        "The page couldn’t read the board in this link, which may have been cut short. The puzzle is open without it."
      </p>
    </section>
  } else if current.has_linked_board {
    <section class="note link-note">
      if current.board_at_stake is not none {
        <p>
          "This board came from a link. A move replaces your own board. "
          "Undo gets that back only until you reload, close the tab or change puzzle. Then it’s lost."
        </p>
        <button on.click={game.go_back()}>"Back to my own board"</button>
      } else {
        <p>"This board came from a link. Play on, and it’s saved as usual."</p>
      }
    </section>
  }
}
