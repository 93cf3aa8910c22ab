// The game that's being played, and the moves that change it.
import ./draft { Draft }
import ./drawing
import ./grid { Stitch }
import ./notice { Event, Notice }
import ./patterns { Pattern }
import ./position { Past, Position }
import ./saves { SavedGame }
import ./saving
import ./stars
import ./suggestion { take_suggestion }
import ./survey { Survey }
import ./verdict { Verdict }
import ./walking

// The game as it was when it was opened.
var opened = saving.saved_or_new(saving.latest)

pub var survey = as_opened(saving.latest)
pub var draft = @opened.draft()

// The moves that can be taken back. They all came after the latest walk.
var past = Past()

// What the page says about the latest move. Only `tell` changes it.
pub var notice = Notice {}

// This goes up whenever the game is swapped, as it is when another tab plays on. A question that
// was asked before then was about some other game.
pub var openings = 0

pub live pattern = @survey.pattern()
pub live verdict: Verdict? = if @survey.is_over { Verdict.on(@survey) } else { none }
pub live has_move_to_undo = @past.has_move()

fn as_opened(pattern: Pattern) -> Survey { @opened.restored(pattern) }
fn position_now() -> Position { Position.of(@survey, @draft) }
pub fn as_saved() -> SavedGame { SavedGame.of(@survey, @opened.seed, @draft) }
pub fn is_helped() -> Bool { @survey.is_helped }

pub fn tell(event: Event) { @notice = @notice.after(event) }
pub fn forget_moves() { @past = Past() }

pub fn restore(pattern: Pattern, game: SavedGame) {
  @opened = game
  @openings += 1
  @survey = as_opened(pattern)
  forget_moves()
  walking.put_reading_away()
  show_draft(game.draft())
  tell(:game_swapped)
}

pub fn set_draft(draft: Draft, move: Event = :moved) {
  before = position_now()
  show_draft(draft)
  @past.note(before, position_now())
  saving.save(move)
}

fn show_draft(draft: Draft) {
  walking.skip_to_end()
  @draft = draft
  drawing.abandon_sketch()
}

pub fn mark(stitch: Stitch) {
  before = position_now()
  @survey.set_mark(stitch, @survey.next_mark(stitch))
  @past.note(before, position_now())
  saving.save(:marked)
}

// The loop and the help are saved together, so if the move is dropped, neither is left.
pub fn suggest() {
  walking.put_reading_away()
  set_draft(:ready(take_suggestion(edit @survey)), move: :suggested)
}

pub fn undo() {
  if not @past.has_move() { return }
  show_draft(@past.take_back(edit @survey, @draft))
  saving.save(:took_back)
}

pub fn send_beetle() {
  if drawing.sketch is not none { return }
  route = @draft.route() else return
  @survey.walk(route) catch _ { return }
  forget_moves()
  show_draft(:blank)
  walking.set_off()
  saving.save(:moved)
}

pub fn finish() {
  @survey.finish()
  forget_moves()
  walking.put_reading_away()
  show_draft(:blank)
  saving.save(:moved)
  stars.award(@pattern, Verdict.on(@survey).stars())
}
