// How well a finished survey went.
import ./deduction { deduce, fabrics_that_fit_are_counted, fits }
import ./fabric { Fabric }
import ./survey { Survey }

pub data Verdict { is_won: Bool, was_sure: Bool, was_within_par: Bool, was_helped: Bool }

pub fn Verdict.on(survey: Survey) -> Verdict {
  claim result.is_won == survey.is_won()
  claim result.was_sure == (deduce(survey.pattern(), survey.readings).arrangements == 1)
  claim result.was_within_par
    == (survey.readings.sum(reading => reading.route.length()) <= survey.pattern().par)
  claim result.was_helped == survey.is_helped

  Verdict {
    is_won: survey.is_won(),
    was_sure: deduce(survey.pattern(), survey.readings).arrangements == 1,
    was_within_par: survey.steps_walked() <= survey.pattern().par,
    was_helped: survey.is_helped,
  }
}

// Each star needs the one before it, so a lucky guess earns just one, however few steps it took.
pub fn Verdict.stars(self) -> Int {
  claim (result == 0) == not @is_won
  claim (result == 1) == (@is_won and not @was_sure)
  claim (result == 2) == (@is_won and @was_sure and (@was_helped or not @was_within_par))
  claim (result == 3) == (@is_won and @was_sure and @was_within_par and not @was_helped)

  if not @is_won { return 0 }
  if not @was_sure { return 1 }
  if @was_within_par and not @was_helped { 3 } else { 2 }
}

// A coin toss never counts as sure: no other way of hiding the stitches would have read the same.
pub proof fn being_sure_leaves_no_doubt(survey: Survey, other: Fabric) {
  require other.pattern == survey.pattern() and fits(other, survey.readings)
  claim if Verdict.on(survey) returns verdict {
    not verdict.was_sure or other.irregular == survey.secret().irregular
  }

  fabrics_that_fit_are_counted(other, survey.secret(), survey.readings)
}
