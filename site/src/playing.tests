// Helpers that play the page as a person would.
import json
import test_tabs { BoundingBox, BrowserTab, TestColor, css, open_blank_tab, open_tab, wait }

import ./grid { Stitch }
import ./helpers { at }
import ./loops { Loop }
import ./patterns { Pattern }
import ./plane { Frame, Point, middle_of }
import ./saves { SavedGame, Workbasket }

pub data Player { tab: BrowserTab, rounds: Int }

pub fn first_visit(has_touch_screen: Bool = false) -> Player {
  tab = open_blank_tab()
  if has_touch_screen { tab.add_touch_screen() }
  tab.visit("/")
  tab.set_frame_rate(4)
  Player { tab, rounds: 2 }
}

pub fn resuming(pattern: Pattern, game: SavedGame, has_touch_screen: Bool = false) -> Player {
  tab = first_visit(has_touch_screen: has_touch_screen).tab
  basket = Workbasket { latest: pattern, games: Map.of([pattern], it => (it, game)) }
  tab.store(:local, "workbasket", json.encode(basket), is_heard: false)
  tab.reload()
  tab.set_frame_rate(4)
  Player { tab, rounds: pattern.rounds }
}

// An oyster shell, with its irregular stitches side by side in the row below the middle.
pub fn known_oyster() -> Player { resuming(:oyster, SavedGame { seed: 3 }) }

// The same, once the beetle has walked around each of these stitches by itself.
pub fn oyster_after(walks: [Stitch]) -> Player {
  resuming(:oyster, SavedGame { seed: 3, paths: walks.map(stitch => Loop.round(stitch).path) })
}

pub const cup = at(1, 1)
pub const ruffle = at(-1, 1)

// A second tab on the oyster shell that the first has open.
pub fn another_tab() -> Player { Player { tab: open_tab("/"), rounds: Pattern.oyster.rounds } }

pub fn Player.pixel_of(self, point: Point) -> Point {
  box = @tab.bounding_box(css("canvas"))
  Frame { width: box.width, height: box.height, rounds: @rounds }.to_pixel(point)
}

pub fn Player.point_at(self, point: Point) {
  pixel = @pixel_of(point)
  @tab.point_at(css("canvas"), pixel.x, pixel.y)
}

// Presses and drags along the line, and doesn't let go.
pub fn Player.drag(self, line: [Point]) {
  @point_at(line[0])
  @tab.pointer_down()
  for point in line[1..] { @point_at(point) }
}

pub fn Player.draw(self, line: [Point]) {
  @drag(line)
  @tab.pointer_up()
}

pub fn Player.tap(self, stitch: Stitch) { @draw([middle_of(stitch)]) }

// Drags a finger along the line, and doesn't lift it.
pub fn Player.touch(self, line: [Point], finger: Int) {
  start = @pixel_of(line[0])
  @tab.finger_down(css("canvas"), start.x, start.y, finger: finger)
  for pixel in line[1..].map(point => @pixel_of(point)) {
    @tab.finger_move(css("canvas"), pixel.x, pixel.y, finger: finger)
  }
}

pub fn Player.place_in_window(self, target: Str) -> Point {
  box = @tab.bounding_box(target)
  Point { x: box.x + box.width / 2.0, y: box.y + box.height / 2.0 }
}

// Presses with the mouse or a finger, on whatever is at this place in the window.
pub fn Player.press_at(self, place: Point, is_finger: Bool) {
  top = css(if @tab.count(css("dialog")) > 0 { "dialog" } else { "main" })
  box = @tab.bounding_box(top)
  if is_finger {
    @tab.finger_down(top, place.x - box.x, place.y - box.y)
    @tab.finger_up()
  } else {
    @tab.point_at(top, place.x - box.x, place.y - box.y)
    @tab.pointer_down()
    @tab.pointer_up()
  }
}

pub fn Player.walk(self, line: [Point]) {
  @draw(line)
  @tab.click("Send the beetle")
  wait(4s)
}

// This is for a loop whose reading is certain, which is asked about.
pub fn Player.walk_anyway(self, line: [Point]) {
  @draw(line)
  @tab.click("Send the beetle")
  @tab.click("Walk anyway")
  wait(4s)
}

pub fn Player.pin(self, cup_at: Stitch, ruffle_at: Stitch) {
  for stitch in [cup_at, ruffle_at, ruffle_at] { @tap(stitch) }
}

pub fn Player.pin_wrongly(self) { @pin(at(0, 0), at(2, 0)) }

pub fn Player.pin_and_relax(self, ruffle_at: Stitch = ruffle) {
  @pin(cup, ruffle_at)
  @tab.click("Relax the fabric")
}

pub fn Player.give_up(self) {
  @tab.click("Relax the fabric")
  @tab.click("Give up")
}

pub fn Player.type_keys(self, keys: Str) {
  for key in keys.words() { @tab.press_in(css("canvas"), key) }
}

// Holds a key down until it has repeated this often, a tenth of a second apart, and lets go.
pub fn Player.hold(self, key: Str, repeats: Int) {
  @tab.key_down(key)
  for _ in 0..repeats {
    wait(100ms)
    @tab.key_repeat(key)
  }

  @tab.key_up(key)
}

pub fn Player.open(self, pattern: Pattern) {
  @tab.click("Patterns")
  @tab.click(css(".book button", showing: pattern.title))
}

pub fn Player.color_at(self, point: Point) -> TestColor {
  wait(300ms)
  pixel = @pixel_of(point)
  @tab.color_at(css("canvas"), pixel.x, pixel.y)
}

// The window scrolls to a button that's pressed, so this is measured from the top of the page.
pub fn Player.chart_box(self) -> BoundingBox {
  box = @tab.bounding_box(css("canvas"))
  BoundingBox { ..box, y: box.y - @tab.bounding_box(css("main")).y }
}

pub fn Player.headline(self) -> Text { @tab.texts(css(".strip p"))[0] }
pub fn Player.detail(self) -> Text { @tab.texts(css(".strip p"))[1] }
pub fn Player.steps_left(self) -> Text { @tab.texts(css("#steps-left"))[0] }
pub fn Player.forecast(self) -> List<Text> { @tab.texts(css(".forecast li")) }
pub fn Player.question(self) -> List<Text> { @tab.texts(css("dialog :is(h2, p)")) }
pub fn Player.pin_counts(self) -> List<Text> { @tab.texts(css(".pin-count b")) }
pub fn Player.stars(self) -> Int { @tab.count(css(".scorecard li.earned")) }
pub fn Player.is_over(self) -> Bool { @tab.count(css(".scorecard")) == 1 }

pub fn Player.cursor_report(self) -> Text { @tab.texts(css(".stage .sr-only"))[0] }

// What a screen reader is given about the chart.
pub fn Player.announcements(self) -> List<Text> {
  @tab.texts(css(".stage [aria-live]")).filter(text => not text.is_empty())
}

pub fn Player.saved_text(self) -> Text {
  @tab.stored(:local, "workbasket") else panic("nothing is saved")
}

// With no pattern, it's the game that was played last.
pub fn Player.saved_game(self, pattern: Pattern? = none) -> SavedGame {
  basket = json.decode<Workbasket>(@saved_text())
  basket.games.get(pattern else basket.latest) else panic("that game isn't saved")
}

pub const untouched_words = "Drag a loop around some stitches"
pub const seven_words = "18 steps clockwise around 7 stitches"
pub const sure_words = "Only one arrangement fits, so there's no loop to suggest"
pub const dropped_words = "The game was played on in another tab, so this move wasn't made"

// A tab that's frozen, or is behind the back button, isn't told of another tab's saves.
pub fn Player.miss_save(self, game: SavedGame) {
  saved = Workbasket { latest: :oyster, games: Map.of([Pattern.oyster], it => (it, game)) }
  @tab.store(:local, "workbasket", json.encode(saved), is_heard: false)
}

// A rough clockwise circle. A radius of 1 takes in one stitch, and 2.6 takes in its neighbors too.
pub fn ring(stitch: Stitch, radius: F64) -> List<Point> {
  List.filled_by(6, i => middle_of(stitch) + Point.at_angle(F64(i * 60 + 3).to_radians()) * radius)
}

// A line around the middle seven stitches.
pub fn the_seven() -> List<Point> { ring(at(0, 0), 2.6) }

pub fn line_through(places: [(F64, F64)]) -> List<Point> { places.map(((x, y)) => Point { x, y }) }

pub fn figure_of_eight() -> List<Point> {
  line_through([(-3.2, -2.0), (3.2, 2.2), (3.2, -2.0), (-3.2, 2.2)])
}

pub fn brightness(color: TestColor) -> Int { color.r + color.g + color.b }
