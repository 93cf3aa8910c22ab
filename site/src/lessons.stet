// What each walk taught, going by the notebook alone.
import ./deduction { count_arrangements }
import ./patterns { Pattern }
import ./survey { Reading }

// How many arrangements fitted before a walk and after it, and what it cost.
pub data Lesson { before: Int, after: Int, steps: Int }

pub fn Lesson.taught_nothing(self) -> Bool { @after == @before }

// The lesson of each reading in a notebook.
pub type History {
  pattern: Pattern,
  readings: List<Reading> = [],
  pub readonly lessons: List<Lesson> = [],
}

pub fn History.new(pattern: Pattern) -> History { History { pattern } }

// Counting takes a while on the largest pieces, so if this notebook has only grown, what's known of
// it is kept.
pub fn History.updated(self, pattern: Pattern, readings: [Reading]) -> History {
  known = @readings.size
  has_grown = pattern == @pattern and known <= readings.size and readings[..known] == @readings
  var lessons: List<Lesson> = if has_grown { @lessons } else { [] }
  for i in lessons.size..readings.size {
    before = if i == 0 { count_arrangements(pattern, readings[..0]) } else { lessons[i - 1].after }
    after = count_arrangements(pattern, readings[..i + 1])
    lessons.push(Lesson { before, after, steps: readings[i].route.length() })
  }

  History { pattern, readings, lessons }
}

pub fn wasted_steps(lessons: [Lesson]) -> Int {
  lessons.filter(lesson => lesson.taught_nothing()).sum(lesson => lesson.steps)
}
