import icons { Icon }
import widgets/toasts { ToastList }
import ./commands
import ./current
import ./focus
import ./game
import ./hints
import ./pointer
import ./sheets
import ./steady_board
import ./views/advice { Advice }
import ./views/board_picture { BoardPicture }
import ./views/book { Book }
import ./views/help { Help, Legend }
import ./views/lessons { LessonNote }
import ./views/links { CopyLink, LinkNote, LinkToCopy }
import ./views/reckoning { Reckoning }
import ./views/sky { Sky }
import ./views/triumph { Triumph }

view Page() {
  <div
    class="page dark"
    style.--least-height="{steady_board.least_height}px"
    role="presentation"
    on.keydown={
      commands.hear(event)
      focus.hear_key(event)
    }
    on.click={focus.hear_click(event)}
    on.pointerdown={pointer.yield_to_a_pinch(event)}
  >
    <title>"{current.level.title()} · Stairs That Never Add Up"</title>
    <Sky/>
    <Masthead/>
    <main>
      <div class="stage"><BoardPicture key={current.level.id()}/></div>
      <Toolbar/>
      <Notes/>
    </main>
    match sheets.showing {
      some(:book) => <Book on.close={sheets.close()}/>
      some(:help) => <Help on.close={sheets.close()}/>
      some(:link(address)) => <LinkToCopy address={address} on.close={sheets.close()}/>
      none => {}
    }
    <ToastList/>
  </div>
}

view Masthead() {
  <header>
    <h1>"Stairs That Never Add Up"</h1>
    <button
      id="choose"
      aria-label="Choose a puzzle, now {current.level.title()}"
      on.click={sheets.show(:book)}
    >
      <Icon name={icons.layout_grid}/>{current.level.title()}
    </button>
    <CopyLink/>
    <button class="ghost icon" aria-label="How to play" on.click={sheets.show(:help)}>
      <Icon name={icons.circle_question_mark}/>
    </button>
  </header>
}

view Notes() {
  <aside>
    // A screen reader only announces changes in a region that was there already.
    <div class="announced" aria-live="polite">
      if game.is_solved {
        <p class="sr-only">"Solved."</p>
      } else {
        if hints.showing is some(hint) { <Advice hint={hint}/> }
        if not game.lasso.courts.is_empty() { <Reckoning/> }
      }
      <LinkNote/>
    </div>
    if game.is_solved {
      <Triumph/>
    } else if current.level.wing == :lesson {
      <LessonNote number={current.level.number}/>
    } else {
      <section class="note"><Legend/></section>
    }
  </aside>
}

// A tool with nothing to do keeps the focus, so one Enter too many on Undo can't land on the board.
view Toolbar() {
  <div class="tools">
    <button aria-disabled={game.is_solved} on.click={hints.ask()}>
      <Icon name={icons.lightbulb}/>"Hint"
    </button>
    <button aria-disabled={not game.can_undo} on.click={game.go_back()}>
      <Icon name={icons.undo_2}/>"Undo"
    </button>
    <button aria-disabled={not game.can_redo} on.click={game.go_forward()}>
      <Icon name={icons.redo_2}/>"Redo"
    </button>
    <button aria-disabled={game.board.is_empty()} on.click={game.start_over()}>
      <Icon name={icons.eraser}/>"Start over"
    </button>
    <button aria-pressed={game.is_pencil_on} on.click={game.toggle_pencil()}>
      <Icon name={icons.pencil}/>"Pencil"
    </button>
  </div>
}
