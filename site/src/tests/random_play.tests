// Plays at random in two tabs, and after each step compares both with a plain version of the game.
import random
import test_tabs { BrowserTab, css, open_tab, wait }
import ./helpers {
  Snapshot, court, crash, east_from, flights_set, is_pencil_on, landing, level_shown, recover,
  south_from, state,
}
import ./plain_game {
  Edge, PlainBoard, PlainPuzzle, Rises, Spot, flight_state, offer_state, with_sign,
}

with test_tabs

// None has two marks of a kind, so the words of a hint say which mark it means.
const level_ids: List<Text> = ["lesson-3", "lesson-5", "cloister-1"]

// A number picks one of the flights, marks, courts or levels, counting round if it's too large.
type Step =
  | tap_flight(u8)
  | right_click_flight(u8)
  | climb(u8, is_forward: Bool)
  | level_flight(u8)
  | clear_flight(u8)
  | toggle_pencil
  | work_round_the_rope(u8)
  | tap_mark(u8)
  | tap_court(u8)
  | pull_lasso
  | take_hint
  | nearly_finish
  | undo
  | redo
  | start_over
  | choose_level(u8)
  | reload
  | come_back
  | copy_link
  | open_link(u8)
  | change_tabs
  | reach_disk
  | crash

// What a tab should have, besides what's saved.
data Seat {
  tab: BrowserTab,
  level: Int,
  address_has_level: Bool = true,

  // A link's board, until there's a move on it.
  linked: PlainBoard? = none,
  lasso: List<Spot> = [],
  is_pencil_on: Bool = false,
  earlier: List<PlainBoard> = [],
  later: List<PlainBoard> = [],
}

// A plain link has no board.
data Link { address: Text, level: Int, board: PlainBoard? }

data Game {
  // A real pointer needs Chromium, which is much slower than the simulated browser.
  has_pointer: Bool,
  puzzles: List<PlainPuzzle>,
  boards: List<PlainBoard>,
  solved: Set<Int> = Set(),
  last_played: Int? = none,
  on_disk: Snapshot = Snapshot {},
  links: List<Link> = [],

  // The steps are taken in `seat`, and `other` looks on.
  seat: Seat,
  other: Seat,
}

fn Game.new(has_pointer: Bool) -> Game {
  Game {
    has_pointer,
    puzzles: level_ids.map(id => PlainPuzzle.of(id)),
    boards: level_ids.map(_ => PlainBoard {}),
    seat: first_seat(),
    other: first_seat(),
  }
}

fn first_seat() -> Seat {
  tab = open_tab("/?puzzle={level_ids[0]}")
  tab.set_frame_rate(2)
  Seat { tab, level: 0 }
}

fn Game.puzzle(self) -> read PlainPuzzle { @puzzles[@seat.level] }
fn Game.board_at(self, seat: Seat) -> PlainBoard { seat.linked else @boards[seat.level] }
fn Game.board(self) -> PlainBoard { @board_at(@seat) }
fn Game.is_solved(self, seat: Seat) -> Bool { @board_at(seat).rises == @puzzles[seat.level].answer }

// What there is to undo when a tab starts afresh.
fn Game.behind_link(self, seat: Seat) -> List<PlainBoard> {
  own = @boards[seat.level]
  if own.is_empty() or own == @board_at(seat) { [] } else { [own] }
}

fn Game.put(edit self, take board: PlainBoard) {
  level = @seat.level
  is_news = board != @boards[level]
  @boards[level] = board
  @seat.linked = none
  @last_played = level
  if @is_solved(@seat) { @solved.add(level) }
  if @other.level == level and is_news {
    @other.earlier = @behind_link(@other)
    @other.later.clear()
  }
}

// A change that changes nothing leaves nothing to undo.
fn Game.change_to(edit self, take board: PlainBoard) {
  if board == @board() { return }
  @seat.earlier.push(copy @board())
  @seat.later.clear()
  @put(board)
}

fn Game.set_all(edit self, rises: Rises) {
  var board = copy @board()
  for edge, rise in rises { board.rises[edge] = rise }
  @change_to(board)
}

fn Game.set(edit self, edge: Edge, rise: Int?) {
  var board = copy @board()
  if rise is some(chosen) { board.rises[edge] = chosen } else { board.rises.swap_remove(edge) }
  @change_to(board)
}

fn Game.jot(edit self, edge: Edge, rise: Int?) {
  var board = copy @board()
  if board.rises.has(edge) { return }
  if rise is some(chosen) {
    board.jottings[edge] = chosen
  } else {
    board.jottings.swap_remove(edge)
  }

  @change_to(board)
}

fn Game.set_or_jot(edit self, edge: Edge, rise: Int?) {
  if @seat.is_pencil_on { @jot(edge, rise) } else { @set(edge, rise) }
}

fn Game.toggle_pencil(edit self) {
  @seat.tab.click("Pencil")
  @seat.is_pencil_on = not @seat.is_pencil_on
}

fn Game.turn(edit self, edge: Edge, order: [Int?]) {
  turned = if @seat.is_pencil_on { @board().jottings.get(edge) } else { @board().rises.get(edge) }
  now = order.find(turned) else panic("all four are listed")
  @set_or_jot(edge, order[(now + 1) % 4])
}

fn Game.pull_lasso(edit self) {
  offered = @puzzle().offered(@board(), @seat.lasso)
  if offered.is_empty() { return }
  @set_all(offered)
  @seat.lasso.clear()
}

fn pick<T: Copy>(choices: [T], number: u8) -> T { choices[Int(number) % choices.size] }

fn flight(edge: Edge) -> Text {
  if edge.runs_east() {
    east_from(edge.from.row, edge.from.column)
  } else {
    south_from(edge.from.row, edge.from.column)
  }
}

// Takes the step on the page and in the plain version, if the page should offer it just now.
fn Game.step(edit self, step: Step) {
  tab = copy @seat.tab
  match step {
    :undo => if @seat.earlier.pop() is some(board) {
      tab.click("Undo")
      @seat.later.push(copy @board())
      @put(board)
    }
    :redo => if @seat.later.pop() is some(board) {
      tab.click("Redo")
      @seat.earlier.push(copy @board())
      @put(board)
    }
    :start_over => if not @board().is_empty() {
      tab.click("Start over")
      @seat.lasso.clear()
      @change_to(PlainBoard {})
    }
    :choose_level(number) => {
      level = Int(number) % level_ids.size
      @check_book()
      tab.click("{@puzzles[level].title}, {@standing(level)}")
      if level != @seat.level { @seat = Seat { tab, level } }
      @seat.address_has_level = true
      @last_played = level
    }
    :reload => {
      tab.reload()
      @open_afresh()
    }
    :come_back => if @last_played is not none {
      tab.visit("/")
      @seat.address_has_level = false
      @seat.linked = none
      @open_afresh()
    }
    :copy_link => {
      tab.click("Copy a link to this board")
      address = tab.copied()?.cut_text("page.test").1 else panic("no link was copied")
      is_plain = @board().is_empty() or @is_solved(@seat)
      expect (address == "/?puzzle={level_ids[@seat.level]}") == is_plain
      @links.push(Link {
        address,
        level: @seat.level,
        board: if is_plain { none } else { @board() },
      })
    }
    :open_link(number) => if not @links.is_empty() {
      link = pick(@links, number)
      tab.visit(link.address)
      @seat = Seat { tab, level: link.level, linked: link.board }
      @open_afresh()
    }
    :toggle_pencil => @toggle_pencil()
    :change_tabs => @other = replace(edit @seat, copy @other)
    :reach_disk => @on_disk = Snapshot.of(tab)
    :crash => if @last_played is some(level) { @crash_and_return_to(level) }
    else => if not @is_solved(@seat) { @step_on_board(step) }
  }

  // This is long enough for the other tab to hear, and for a solved board to lie flat again.
  wait(2s)
}

// A crash costs the tabs their lassos and their undo, and nothing else.
fn Game.crash_and_return_to(edit self, level: Int) {
  latest = Snapshot.of(@seat.tab)
  @other.tab.close()
  crash(@seat.tab, @on_disk)
  tab = open_tab("/")
  tab.set_frame_rate(2)
  @seat = Seat { tab, level, address_has_level: false }
  @other = first_seat()
  recover(tab, latest)
}

fn Game.open_afresh(edit self) {
  level = if @seat.address_has_level {
    @seat.level
  } else {
    @last_played else panic("it was checked")
  }

  @seat = Seat {
    tab: @seat.tab,
    level,
    address_has_level: @seat.address_has_level,
    linked: @seat.linked,
  }

  @seat.earlier = @behind_link(@seat)
}

fn Game.step_on_board(edit self, step: Step) {
  (tab, puzzle) = (copy @seat.tab, copy @puzzle())
  match step {
    :tap_flight(number) => {
      @tap(flight(pick(puzzle.edges, number)))
      @turn(pick(puzzle.edges, number), [none, 1, -1, 0])
    }
    :right_click_flight(number) => {
      target = flight(pick(puzzle.edges, number))
      if @has_pointer { tab.right_click(target) } else { tab.fire_event(target, "contextmenu") }
      @turn(pick(puzzle.edges, number), [none, 0, -1, 1])
    }
    :climb(number, is_forward) => @climb(pick(puzzle.edges, number), is_forward)
    :level_flight(number) => {
      tab.press_in(flight(pick(puzzle.edges, number)), "0")
      @set_or_jot(pick(puzzle.edges, number), 0)
    }
    :clear_flight(number) => {
      tab.press_in(flight(pick(puzzle.edges, number)), "backspace")
      @set_or_jot(pick(puzzle.edges, number), none)
    }
    :work_round_the_rope(seed) => {
      var rng = random.new(seed)
      for edge in puzzle.sums(@board().rises, @seat.lasso).open {
        if @is_solved(@seat) { break }
        at = u8(puzzle.edges.find(edge) else panic("it's on the board"))
        @step_on_board(
          [
            Step.level_flight(at),
            :level_flight(at),
            :climb(at, true),
            :climb(at, false),
            :clear_flight(at),
          ][rng.below(5)]
        )
      }
    }
    :tap_mark(number) => {
      mark = pick(puzzle.marks.keys(), number)
      @tap(landing(mark.row, mark.column))
      @set_all(puzzle.flights_of_mark(mark))
    }
    :tap_court(number) => {
      spot = pick(puzzle.clues.keys(), number)
      @tap(court(spot.row, spot.column))
      if @seat.lasso.find(spot) is some(at) {
        _ = @seat.lasso.remove(at)
      } else {
        @seat.lasso.push(spot)
      }
    }
    :pull_lasso => {
      tab.press_in(flight(puzzle.edges[0]), "s")
      @pull_lasso()
    }
    :take_hint => @take_hint()
    :nearly_finish => {
      // Chance alone would never solve a level. This leaves that to the next hint or two.
      if @seat.is_pencil_on { @toggle_pencil() }
      for edge in puzzle.edges[1..] {
        if @is_solved(@seat) { break }
        if puzzle.answer[edge] != 0 {
          @climb(edge, puzzle.answer[edge] == 1)
        } else {
          tab.press_in(flight(edge), "0")
          @set(edge, 0)
        }
      }
    }
    else => panic("it isn't a step on the board")
  }
}

fn Game.tap(self, place: Str) {
  if @has_pointer { @seat.tab.click(place) } else { @seat.tab.press_in(place, "enter") }
}

fn Game.climb(edit self, edge: Edge, is_forward: Bool) {
  if @has_pointer {
    ends = [edge.from, edge.to].map(end => landing(end.row, end.column))
    @seat.tab.drag(ends[Int(not is_forward)], ends[Int(is_forward)])
  } else {
    arrows = if edge.runs_east() { ["left", "right"] } else { ["up", "down"] }
    @seat.tab.press_in(flight(edge), "shift+{arrows[Int(is_forward)]}")
  }

  if not @seat.is_pencil_on {
    @set(edge, if is_forward { 1 } else { -1 })
  } else if not @board().jottings.has(edge) {
    @jot(edge, if is_forward { -1 } else { 1 })
  }
}

// Several hints may be right, so this checks that the page's is one of them, and then follows it.
fn Game.take_hint(edit self) {
  (tab, puzzle, board) = (copy @seat.tab, copy @puzzle(), copy @board().rises)
  showing = @board().showing()
  tab.click("Hint")
  @seat.lasso = lassoed(tab, puzzle)
  wrong = board.keys().filter(edge => board[edge] != puzzle.answer[edge])
  misjotted = showing.filter(edge => @board().jottings[edge] == puzzle.answer[edge])
  marks = puzzle.marks.keys().filter(mark => not puzzle.mark_state(board, mark).ends_with("met"))
  expect @seat.lasso.is_empty() == (wrong.size + misjotted.size + marks.size > 0)
  if not wrong.is_empty() {
    tab.click("Clear that flight")
    @set(
      wrong.first_where(edge => state(tab, flight(edge)).starts_with("open"))
        else panic("no wrong flight was cleared"),
      none,
    )
  } else if not misjotted.is_empty() {
    tab.click("Rub out that jotting")
    @jot(
      misjotted.first_where(edge => state(tab, flight(edge)) == "open")
        else panic("no wrong jotting was rubbed out"),
      none,
    )
  } else if not marks.is_empty() {
    name = if tab.has_text(css(".advice"), "is a peak") { "peak" } else { "pit" }
    mark = marks.first_where(at => puzzle.mark_state(board, at) == name)
    tab.click("Set its flights")
    @set_all(puzzle.flights_of_mark(mark else panic("no {name} has an open flight")))
  } else {
    expect tab.has_text(css(".advice"), "jottings left aside") == not showing.is_empty()
    tab.click(css(".reckoning .primary"))
    @pull_lasso()
    after = @board().rises
    expect after.size > board.size and after.all((edge, rise) => puzzle.answer[edge] == rise)
  }
}

fn lassoed(tab: BrowserTab, puzzle: PlainPuzzle) -> List<Spot> {
  puzzle.clues.keys()
    .filter(at => tab.attribute(court(at.row, at.column), "aria-pressed") == "true")
}

fn Game.standing(self, level: Int) -> Str {
  if @solved.has(level) { "solved" } else if @boards[level].is_empty() { "new" } else { "begun" }
}

// This leaves the book open.
fn Game.check_book(self) {
  @seat.tab.click(css("#choose"))
  for level, puzzle in @puzzles {
    expect @seat.tab.is_visible("{puzzle.title}, {@standing(level)}")
  }

  expect @seat.tab.count(css(".levels .solved")) == @solved.size
}

fn Game.check(self, seat: Seat) {
  (tab, puzzle, board) = (seat.tab, @puzzles[seat.level], @board_at(seat))
  expect level_shown(tab) == puzzle.title and flights_set(tab) == board.rises.size
  expect is_pencil_on(tab) == seat.is_pencil_on
  expect tab.count(css(".link-note")) == Int(seat.linked is not none)
  has_a_board_to_lose = seat.linked is not none and not @behind_link(seat).is_empty()
  expect tab.count(css(".link-note"), showing: "lost") == Int(has_a_board_to_lose)
  settled = puzzle.settled(board, seat.lasso)
  expect tab.count(css("#board .jotting")) == board.showing().size
  expect tab.count(css("#board .offer")) == settled.size
  expect tab.is_disabled("Undo") == seat.earlier.is_empty()
  expect tab.is_disabled("Redo") == seat.later.is_empty()
  expect tab.is_disabled("Start over") == board.is_empty()
  expect tab.count(css(".triumph")) == Int(@is_solved(seat))
  if @is_solved(seat) { return }

  expect puzzle.edges.map(edge => state(tab, flight(edge)))
    == puzzle.edges.map(edge => flight_state(board, edge) + offer_state(settled, edge))
  for at, _ in puzzle.clues {
    expect state(tab, court(at.row, at.column)) == puzzle.court_state(board.rises, at)
  }

  for at, _ in puzzle.marks {
    expect state(tab, landing(at.row, at.column)) == puzzle.mark_state(board.rises, at)
  }

  expect Set.of(lassoed(tab, puzzle)) == Set.of(seat.lasso)
  if seat.lasso.is_empty() { return }

  sums = puzzle.sums(board.rises, seat.lasso)
  expect tab.texts(css(".reckoning dd")) == [sums.total, sums.gained, sums.left()].map(with_sign)
  expect tab.has_text(css(".reckoning dl"), "Left for {sums.open.size} open")
  expect tab.texts(css(".verdict"))[0].starts_with(puzzle.verdict(board, seat.lasso))
  expect tab.count(css(".taut .awaited, .awaited.settled"))
    == puzzle.offered(board, seat.lasso).size
}

fn play(steps: [Step], has_pointer: Bool) -> Game {
  var game = Game(has_pointer)
  for step in steps {
    game.step(step)
    game.check(game.seat)
    game.check(game.other)
  }

  game.check_book()
  game
}

// Steps that need others before them are listed twice, so that they come up often enough to matter.
fn random_steps(seed: Int, count: Int) -> List<Step> {
  var rng = random.new(seed)
  List.filled_by(count, _ => {
    n = u8(rng.below(256))
    steps: List<Step> = [
      :tap_flight(n),
      :right_click_flight(n),
      :climb(n, rng.chance(0.5)),
      :tap_mark(n),
      :tap_court(n),
      :tap_court(n),
      :pull_lasso,
      :take_hint,
      :take_hint,
      :nearly_finish,
      :undo,
      :undo,
      :redo,
      :redo,
      :start_over,
      :choose_level(n),
      :reload,
      :come_back,
      :change_tabs,
      :change_tabs,
    ]

    steps[rng.below(steps.size)]
  })
}

test "the board, its sums, undo, reloads and the solved list agree with a plain game" {
  set_time_limit(120s)
  _ = play(random_steps(each(0..10), 50), has_pointer: false)
}

test "the page agrees with a plain game when it's played by clicks and drags" {
  set_time_limit(120s)
  _ = play(random_steps(each(10..12), 30), has_pointer: true)
}

test "the page agrees with a plain game through crashes, however much had reached the disk" {
  set_time_limit(120s)
  seed = each(20..25)
  var steps = random_steps(seed, 30), rng = random.new(seed)
  for _ in 0..4 {
    steps.insert(rng.below(steps.size), :reach_disk)
    steps.insert(rng.below(steps.size), :crash)
  }

  _ = play(steps, has_pointer: false)
}

// The pencil is on for much of the time, and a lasso is often out, so that jottings meet ropes.
fn with_jottings(steps: [Step], seed: Int) -> List<Step> {
  var rng = random.new(seed), mixed = List<Step>()
  for step in steps {
    mixed.push(step)
    if rng.chance(0.5) { continue }
    mixed.extend([
      :toggle_pencil, :tap_court(u8(rng.below(256))), :work_round_the_rope(u8(rng.below(256))),
    ])
    for _ in 0..2 {
      n = u8(rng.below(256))
      jots: List<Step> = [
        :tap_flight(n),
        :right_click_flight(n),
        :climb(n, true),
        :climb(n, false),
        :level_flight(n),
        :clear_flight(n),
      ]

      mixed.push(jots[rng.below(jots.size)])
    }

    mixed.push(if rng.chance(0.5) { :pull_lasso } else { :take_hint })
  }

  mixed
}

test "the page agrees with a plain game when the pencil is used, and through crashes then too" {
  set_time_limit(120s)
  seed = each(30..38)
  var steps = with_jottings(random_steps(seed, 12), seed), rng = random.new(seed)
  for step in [Step.reach_disk, Step.crash] { steps.insert(rng.below(steps.size), step) }
  _ = play(steps, has_pointer: seed == 30)
}

test "the page agrees with a plain game when links are opened over the tabs' own boards" {
  set_time_limit(120s)
  seed = each(40..46)
  var steps = with_jottings(random_steps(seed, 10), seed), rng = random.new(seed)
  for _ in 0..5 {
    steps.insert(rng.below(steps.size), :copy_link)
    at = rng.between(steps.size / 3, steps.size)
    steps.insert(at, [Step.undo, :reload, :change_tabs, :choose_level(0), :take_hint][rng.below(5)])
    steps.insert(at, :open_link(u8(rng.below(256))))
  }

  for step in [Step.reach_disk, Step.crash] { steps.insert(rng.below(steps.size), step) }
  _ = play(steps, has_pointer: false)
}

test "a win is kept through an undo, a reload and another tab's starting over" {
  set_time_limit(120s)
  game = play(
    [
      :nearly_finish, :take_hint, :undo, :redo, :reload, :change_tabs, :start_over, :undo, :redo,
      :change_tabs, :choose_level(2), :nearly_finish, :take_hint, :undo, :come_back,
    ],
    has_pointer: false,
  )

  expect game.solved == Set.of([0, 2]) and game.seat.level == 2
  expect game.boards.map(board => Int(board.rises.size)) == [0, 0, 23]
}
