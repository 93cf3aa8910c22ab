// Keeps each pattern's game in the browser, opens it from there, and catches up with other tabs.
import storage

import ./game
import ./notice { Event }
import ./patterns { Pattern }
import ./saves { SavedGame, Workbasket }

live basket = storage.slot("workbasket", Workbasket {}, on.outside_change: catch_up())

// The pattern that any tab played last.
pub live latest = @basket.value.latest

fn new_game() -> SavedGame { SavedGame { seed: Random.below(1_000_000_000) } }

pub fn saved_or_new(pattern: Pattern) -> SavedGame {
  @basket.value.games.get(pattern) else new_game()
}

pub fn is_under_way(pattern: Pattern) -> Bool {
  @basket.value.games.get(pattern)?.is_under_way() else false
}

pub fn open(pattern: Pattern) {
  game.restore(pattern, saved_or_new(pattern))
  _ = try_to_save()  // Even if this tab has to catch up, the game opens.
  game.tell(:moved)
}

pub fn start_afresh(pattern: Pattern) {
  game.restore(pattern, new_game())
  save(:moved)
}

// A game that's under way is taken up again, but one that's over is replaced.
pub fn go_on_to(pattern: Pattern) {
  if is_under_way(pattern) { return open(pattern) }
  game.restore(pattern, new_game())

  // If another tab had begun it after all, then it has been taken up, which is what was asked for.
  is_open = try_to_save() or not game.survey.is_over
  game.tell(if is_open { :moved } else { :refused(:dropped) })
}

// Saves the move that was just made, and says what came of it.
pub fn save(move: Event) {
  game.tell(if try_to_save() { move } else { :refused(:dropped) })
}

// A tab that was asleep may not have heard of another's moves. Saving over those would give back
// their steps, or a second try, so then the tab catches up. Returns false if that drops its move.
fn try_to_save() -> Bool {
  (playing, played) = (game.pattern, game.as_saved())
  last_seen = copy @basket.value.games.get(playing)
  is_stored = @basket.change(it => it.store(playing, played, last_seen))

  // The other tab may have left the game just as this move would, with nothing to catch up on.
  if not is_stored { game.forget_moves() }
  catch_up()
  game.as_saved() == played
}

// If another tab has played on in this game, the next save here mustn't undo that.
fn catch_up() {
  saved = @basket.value.games.get(game.pattern) else return
  if saved != game.as_saved() { game.restore(game.pattern, saved) }
}
