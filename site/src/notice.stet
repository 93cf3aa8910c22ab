// What the page says about the latest move, and what puts that away.
import ./suggestion { Obstacle }

// Why the move came to nothing. The strip under the chart says this.
pub type Setback =
  | dropped      // Another tab had played on.
  | would_split  // The tap would have split the loop, or made a hole.
  | no_suggestion(Obstacle)

// What the move did, for someone who can't see the chart. Only a screen reader says this.
pub type Report = suggested | took_back(moves: Int)

pub data Notice { setback: Setback? = none, report: Report? = none }

pub type Event =
  | moved  // It's any move that isn't listed here. Beginning a line counts, as does opening a game.
  | marked
  | suggested
  | took_back
  | refused(Setback)
  | chose_reading
  | game_swapped

// A move replaces all that was said before it, except as the comments here explain.
pub fn Notice.after(self, event: Event) -> Notice {
  // The player is told of a dropped move until their next one, and at no other time.
  spec is_move = event is not (:chose_reading | :game_swapped)
  claim (result.setback is some(:dropped))
    == if is_move { event is :refused(:dropped) } else { @setback is some(:dropped) }

  match event {
    :moved => Notice {}
    :suggested => Notice { report: Report.suggested }
    :took_back => Notice { report: Report.took_back(@moves_taken_back() + 1) }

    // The loop is as it was, so what was reported of it is still true.
    :refused(:would_split) => Notice { ..self, setback: Setback.would_split }
    :refused(setback) => Notice { setback }

    // A mark doesn't change the loop that a tap would have split.
    :marked => @keeping_only([:would_split])

    // The player hasn't made a move, so they're still told of one that was dropped.
    :chose_reading => @keeping_only([:would_split, :dropped])
    :game_swapped => @keeping_only([:dropped])
  }
}

fn Notice.keeping_only(self, kept: [Setback]) -> Notice {
  if @setback is some(setback) and kept.has(setback) { Notice { setback } } else { Notice {} }
}

fn Notice.moves_taken_back(self) -> Int {
  if @report is some(:took_back(moves)) { moves } else { 0 }
}
