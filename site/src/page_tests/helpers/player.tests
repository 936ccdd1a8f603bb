// How the tests drive the page's pointer. Positions are in the board's units.
import test_tabs { BrowserTab, css, open_blank_tab, open_tab, wait }
import ../../levels/examples { known_cuts, stand_at, upright_cut }
import ../../rules/plane { Edge, Point }
import ../../rules/samples { line }
import ./screen { bearers, board, news, outlines, piece_count }

pub type Hand = mouse | finger

pub fn either_hand() -> Hand { each(Hand.mouse, Hand.finger) }

// Someone with a mouse at a desk, or with a finger on a phone.
pub data Player { tab: BrowserTab, hand: Hand }

pub fn Player.new(hand: Hand, crumb: Int) -> Player { Player.at("/?crumb={crumb}", hand) }

// They've asked for reduced motion, so a lift is over at once.
pub fn Player.at(address: Str, hand: Hand, browser: Str = "tab") -> Player {
  tab = open_blank_tab(browser: browser)
  if hand == :finger { tab.add_touch_screen() }
  tab.resize(if hand == :finger { 390 } else { 1280 }, 800)
  tab.set_reduced_motion(true)
  tab.visit(address)
  Player { tab, hand }
}

// This one has a mouse, and sees the animation.
pub fn Player.watching(address: Str) -> Player { Player { tab: open_tab(address), hand: :mouse } }

// This one has come by way of the pantry.
pub fn Player.in_kitchen(hand: Hand) -> Player {
  player = Player.at("/", hand)
  player.go_to_kitchen()
  player
}

// Saves wins of this many crumbs, starting from the first.
pub fn store_wins(tab: BrowserTab, won: Int) {
  best = List.filled_by(won, i => "[{i + 1},3]").join(",")
  tab.store(:local, "scores", "\{\"best\":[{best}]}")
}

pub fn open_after_wins(won: Int, address: Str) -> BrowserTab {
  tab = open_blank_tab()
  if won > 0 { store_wins(tab, won) }
  tab.visit(address)
  tab
}

// Presses at the first point and moves through the rest, but doesn't let go.
pub fn Player.hold(self, points: [Point]) {
  for i, point in points {
    (x, y) = (F64(point.x), F64(point.y))
    match @hand {
      :mouse => {
        @tab.point_at(board, x, y)
        if i == 0 { @tab.pointer_down() }
      }
      :finger => if i == 0 { @tab.finger_down(board, x, y) } else { @tab.finger_move(board, x, y) }
    }
  }
}

pub fn Player.let_go(self) {
  if @hand == :finger { @tab.finger_up() } else { @tab.pointer_up() }
}

pub fn Player.follow(self, points: [Point]) {
  @hold(points)
  @let_go()
}

pub fn Player.begin_drag(self, path: Edge) { @hold([path.from, path.middle(), path.to]) }

pub fn Player.drag(self, path: Edge) {
  @begin_drag(path)
  @let_go()
}

pub fn Player.tap(self, x: Int, y: Int) { @follow([Point(x, y)]) }

pub fn Player.press(self, button: Str) {
  if @hand == :finger { @tab.tap(button) } else { @tab.click(button) }
}

// Chooses one of the book's crumbs in the pantry.
pub fn Player.choose(self, number: Int) {
  @press("All crumbs")
  @press(css(".jar:nth-child({number})"))
}

pub fn Player.go_to_kitchen(self) {
  @press("All crumbs")
  @press("Bake your own")
}

pub fn Player.add_filling(self, tool: Str, x: Int, y: Int) {
  @press(tool)
  @tap(x, y)
}

// Each stroke starts a quarter of the way along, since it needn't go all the way across.
pub fn Player.solve(self, number: Int) {
  for cut in known_cuts(number) { @drag(Edge(cut.part_way(1, 4), cut.to)) }
  @press("Stand up!")
}

// Has the bearers stand up, and waits until it's all over.
pub fn Player.watch_lift(self) {
  @tab.set_frame_rate(5)
  @press("Stand up!")
  wait(5s)
}

// Gives a new draft one cut, a raisin and a large hole.
pub fn Player.make_the_bun(self) {
  @drag(upright_cut)
  @add_filling("Raisin", -2500, -900)
  expect stand_at(bearers(@tab), [(-1638, -174), (1590, 77)])
  @add_filling("Large hole", 2400, -500)
  expect stand_at(bearers(@tab), [(-1638, -174), (1482, 154)])
}

// The stroke makes two pieces, and is then made again in each direction.
pub fn expect_one_cut_from(player: Player, stroke: Edge) {
  player.drag(stroke)
  halves = outlines(player.tab)
  expect halves.size == 2
  for again in [stroke, stroke.reversed()] {
    player.drag(again)
    expect outlines(player.tab) == halves
  }

  player.press("Undo")
  expect piece_count(player.tab) == 1 and player.tab.is_disabled("Undo")
  player.press("Redo")
}

// Asks for each hint in turn, draws along it as it's shown, and stands up.
pub fn Player.win_by_the_hints(self) {
  while @tab.is_enabled("Hint") {
    @press("Hint")
    path = @tab.attribute(css(".hint:last-of-type"), "d") else panic("there's no hint")
    [x1, y1, x2, y2] =
      path[1..].words().list().filter_map(word => word.to_int()) else panic("{path}")
    @drag(line(x1, y1, x2, y2))
  }

  @press("Stand up!")
  expect news(@tab)[0] == "Every crumb is home!"
}
