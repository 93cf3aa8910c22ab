// How the page puts things into words.
import ./loops { Loop }
import ./patterns { Kind, Pattern }

pub fn count_words(count: Int, kind: Kind) -> Text { count.with_noun(kind.name, "{kind.name}s") }

pub fn goal_words(pattern: Pattern) -> Text {
  "Find {pattern.kinds().map(kind => count_words(pattern.count_of(kind), kind)).join(" and ")}"
}

// What one such stitch is, and what it does to the arrow.
pub fn kind_words(pattern: Pattern, kind: Kind) -> Text {
  stitches = pattern.depth.with_noun("stitch", "stitches")
  match kind {
    :cup => "{stitches} missing. It turns the arrow {pattern.depth}/6 with the walk."
    :ruffle => "{stitches} extra. It turns the arrow {pattern.depth}/6 against the walk."
  }
}

// A positive number is clockwise.
pub fn way_words(sign: Int) -> Str {
  if sign > 0 { "clockwise" } else { "counterclockwise" }
}

pub fn route_words(pattern: Pattern, route: Loop) -> Text {
  stitches = route.inside(pattern.rounds).size.with_noun("stitch", "stitches")
  "{route.length()} steps {way_words(route.direction())} around {stitches}"
}
