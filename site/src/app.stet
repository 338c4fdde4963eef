import icons { Icon }
import ./commands
import ./game
import ./views/advice { Advice }
import ./views/board { Board }
import ./views/book { Book }
import ./views/reckoning { Reckoning }
import ./views/triumph { Triumph }

view Page() {
  var is_choosing = false

  <div class="page dark" on.keydown={commands.hear(event)}>
    <header>
      <h1>"Stairs That Never Add Up"</h1>
      <button
        aria-label="Choose a puzzle, now {game.level.title()}"
        id="choose"
        on.click={@is_choosing = true}
      >
        <Icon name={icons.layout_grid}/>{game.level.title()}
      </button>
    </header>
    <main>
      <div class="stage"><Board key={game.level.id()}/></div>
      <Toolbar/>
      <aside><Notes/></aside>
    </main>
    if @is_choosing { <Book on.close={@is_choosing = false}/> }
  </div>
}

view Notes() {
  if game.is_solved {
    <Triumph/>
  } else {
    if game.hint is some(hint) { <Advice hint={hint}/> }
    if not game.lasso.courts.is_empty() { <Reckoning/> }
  }
}

view Toolbar() {
  <div class="tools">
    <button disabled={game.is_solved} on.click={game.ask_for_hint()}>
      <Icon name={icons.lightbulb}/>"Hint"
    </button>
    <button disabled={not game.can_undo} on.click={game.go_back()}>
      <Icon name={icons.undo_2}/>"Undo"
    </button>
    <button disabled={not game.can_redo} on.click={game.go_forward()}>
      <Icon name={icons.redo_2}/>"Redo"
    </button>
    <button disabled={game.stairs.slopes.is_empty()} on.click={game.start_over()}>
      <Icon name={icons.eraser}/>"Start over"
    </button>
  </div>
}
