import ./fabric { Fabric }
import ./helpers { Walk, routes_of }

test "the lessons are the same whichever notebook was looked at before" (
  patterns: [Pattern; 2],
  seeds: [u8; 2],
  walks: [Walk; 4],
) {
  var cache = LessonCache(:acorn)
  for (pattern, seed) in [
    (patterns[0], seeds[0]),
    (patterns[0], seeds[1]),
    (patterns[1], seeds[1]),
  ] {
    fabric = Fabric.crocheted(pattern, seed)
    readings = routes_of(pattern, walks).map(route => Reading { route, turn: fabric.turn(route) })
    counts = List.filled_by(readings.size + 1, i => count_arrangements(pattern, readings[..i]))
    for size in [readings.size, readings.size / 2, readings.size] {
      cache = cache.updated(pattern, readings[..size])
      expect cache.lessons.map(lesson => lesson.before) == counts[..size]
      expect cache.lessons.map(lesson => lesson.after) == counts[1..size + 1]
    }
  }
}
