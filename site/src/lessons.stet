// What each walk taught, going by the notebook alone.
import ./deduction { arrangements_of, count_arrangements }
import ./patterns { Pattern }
import ./survey { Reading }

// How many arrangements fitted before a walk and after it, and what it cost.
pub data Lesson { before: Int, after: Int, steps: Int }

pub fn Lesson.taught_nothing(self) -> Bool { @after == @before }

// The lesson of each reading in a notebook, kept so that it needn't be counted again.
pub type LessonCache {
  pattern: Pattern,
  readings: List<Reading> = [],
  pub readonly lessons: List<Lesson> = [],
}
  claim @lessons.size == @readings.size and are_lessons_of(@lessons, @pattern, @readings)

spec fn are_lessons_of(lessons: [Lesson], pattern: Pattern, readings: [Reading]) -> Bool {
  lessons.size <= readings.size and every i in 0..lessons.size {
    lessons[i].before == arrangements_of(pattern, readings[..i])
      and lessons[i].after == arrangements_of(pattern, readings[..i + 1])
      and lessons[i].steps == readings[i].route.length()
  }
}

pub fn LessonCache.new(pattern: Pattern) -> LessonCache { LessonCache { pattern } }

// Counting takes a while on the largest pieces, so if this notebook has only grown, what's known of
// it is kept.
pub fn LessonCache.updated(self, pattern: Pattern, readings: [Reading]) -> LessonCache {
  claim result.lessons.size == readings.size and are_lessons_of(result.lessons, pattern, readings)

  known = @readings.size
  has_grown = pattern == @pattern and known <= readings.size and readings[..known] == @readings
  var lessons: List<Lesson> = if has_grown { @lessons } else { [] }
  for i in lessons.size..readings.size {
    before = if i == 0 { count_arrangements(pattern, readings[..0]) } else { lessons[i - 1].after }
    after = count_arrangements(pattern, readings[..i + 1])
    lessons.push(Lesson { before, after, steps: readings[i].route.length() })
  }

  LessonCache { pattern, readings, lessons }
}

pub fn wasted_steps(lessons: [Lesson]) -> Int {
  lessons.filter(lesson => lesson.taught_nothing()).sum(lesson => lesson.steps)
}
