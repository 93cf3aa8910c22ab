// The game that's being played, and all that can be done in it.
import storage

import ./draft { Draft }
import ./drawing
import ./grid { Stitch }
import ./notice { Event, Notice }
import ./patterns { Pattern }
import ./position { Past, Position }
import ./saves { SavedGame, Workbasket }
import ./stars
import ./suggestion { take_suggestion }
import ./survey { Survey }
import ./verdict { Verdict }
import ./walking

live basket = storage.slot("workbasket", Workbasket {}, on.outside_change: catch_up())

// The game as it was when it was opened.
var opened = saved_or_new(@basket.value.latest)

pub var survey = as_opened(@basket.value.latest)

// This goes up whenever the game is swapped, as it is when another tab plays on. A question that
// was asked before then was about some other game.
pub var openings = 0

pub var draft = @opened.draft()

// The moves that can be taken back. They all came after the latest walk.
var past = Past()

// What the page says about the latest move. Only `tell` changes it.
pub var notice = Notice {}

pub live pattern = @survey.pattern()
pub live verdict: Verdict? = if @survey.is_over { Verdict.on(@survey) } else { none }
pub live has_move_to_undo = @past.has_move()

fn new_game() -> SavedGame { SavedGame { seed: Random.below(1_000_000_000) } }
fn saved_or_new(pattern: Pattern) -> SavedGame { @basket.value.games.get(pattern) else new_game() }
fn as_opened(pattern: Pattern) -> Survey { @opened.restored(pattern) }
fn as_saved() -> SavedGame { SavedGame.of(@survey, @opened.seed, @draft) }
fn position_now() -> Position { Position.of(@survey, @draft) }

pub fn tell(event: Event) { @notice = @notice.after(event) }

pub fn is_under_way(pattern: Pattern) -> Bool {
  @basket.value.games.get(pattern)?.is_under_way() else false
}

pub fn open(pattern: Pattern) {
  restore(pattern, saved_or_new(pattern))
  _ = try_to_save()  // Even if this tab has to catch up, the game opens.
  tell(:moved)
}

pub fn start_afresh(pattern: Pattern) {
  restore(pattern, new_game())
  save(:moved)
}

// A game that's under way is taken up again, but one that's over is replaced.
pub fn go_on_to(pattern: Pattern) {
  if is_under_way(pattern) { return open(pattern) }
  restore(pattern, new_game())

  // If another tab had begun it after all, then it has been taken up, which is what was asked for.
  tell(if try_to_save() or not @survey.is_over { :moved } else { :refused(:dropped) })
}

fn restore(pattern: Pattern, game: SavedGame) {
  @opened = game
  @openings += 1
  @survey = as_opened(pattern)
  @past = Past()
  walking.put_reading_away()
  show_draft(game.draft())
  tell(:game_swapped)
}

// Saves the move that was just made, and says what came of it.
fn save(move: Event) {
  tell(if try_to_save() { move } else { :refused(:dropped) })
}

// A tab that was asleep may not have heard of another's moves. Saving over those would give back
// their steps, or a second try, so then this move is dropped and the tab catches up.
fn try_to_save() -> Bool {
  (playing, game) = (@pattern, as_saved())
  last_seen = copy @basket.value.games.get(playing)
  is_stored = @basket.change(it => it.store(playing, game, last_seen))

  // The other tab may have left the game just as this move would, with nothing to catch up on.
  if not is_stored { @past = Past() }
  catch_up()
  as_saved() == game
}

// If another tab has played on in this game, the next save here mustn't undo that.
fn catch_up() {
  game = @basket.value.games.get(@pattern) else return
  if game != as_saved() { restore(@pattern, game) }
}

pub fn send_beetle() {
  if drawing.sketch is not none { return }
  route = @draft.route() else return
  @survey.walk(route) catch _ { return }
  @past = Past()
  show_draft(:blank)
  walking.set_off()
  save(:moved)
}

pub fn is_helped() -> Bool { @survey.is_helped }

// The loop and the help are saved together, so if the move is dropped, neither is left.
pub fn suggest() {
  walking.put_reading_away()
  set_draft(:ready(take_suggestion(edit @survey)), move: :suggested)
}

pub fn mark(stitch: Stitch) {
  before = position_now()
  @survey.set_mark(stitch, @survey.next_mark(stitch))
  @past.note(before, position_now())
  save(:marked)
}

pub fn undo() {
  if not @past.has_move() { return }
  show_draft(@past.take_back(edit @survey, @draft))
  save(:took_back)
}

pub fn finish() {
  @survey.finish()
  @past = Past()
  walking.put_reading_away()
  show_draft(:blank)
  save(:moved)
  stars.award(@pattern, Verdict.on(@survey).stars())
}

pub fn set_draft(draft: Draft, move: Event = :moved) {
  before = position_now()
  show_draft(draft)
  @past.note(before, position_now())
  save(move)
}

fn show_draft(draft: Draft) {
  walking.skip_to_end()
  @draft = draft
  drawing.abandon_sketch()
}
