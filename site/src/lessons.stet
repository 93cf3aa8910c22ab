// What each walk taught, going by the notebook alone.
import ./deduction { count_arrangements }
import ./patterns { Pattern }
import ./survey { Reading }

// How many arrangements fitted before a walk and after it, and what it cost.
pub data Lesson { before: Int, after: Int, steps: Int }

pub fn Lesson.taught_nothing(self) -> Bool { @after == @before }

pub fn lessons_of(pattern: Pattern, readings: [Reading]) -> List<Lesson> {
  var lessons = List<Lesson>(), before = count_arrangements(pattern, readings[..0])
  for i, reading in readings {
    after = count_arrangements(pattern, readings[..i + 1])
    lessons.push(Lesson { before, after, steps: reading.route.length() })
    before = after
  }

  lessons
}

pub fn wasted_steps(lessons: [Lesson]) -> Int {
  lessons.filter(lesson => lesson.taught_nothing()).sum(lesson => lesson.steps)
}
