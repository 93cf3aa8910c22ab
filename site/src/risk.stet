// What a player would be risking by relaxing the fabric now. It all comes from the notebook and the
// pins.
import ./deduction { arrangements_of, deduce, fabrics_that_fit_are_counted, fits }
import ./fabric { equal_fabrics_read_alike }
import ./grid { Stitch }
import ./survey { Survey, a_winner_is_fully_pinned, full_pins_follow_the_pattern }
import ./verdict { Verdict }

pub type Risk = miscounted | unexplained(readings: Int) | guess(arrangements: Int, steps_left: Int)

// There's none just when the notebook proves the pins right.
pub fn Risk.of(survey: Survey) -> Risk? {
  spec pinned = survey.as_pinned()
  spec at_odds = survey.readings.count(
    it => it.turn != it.route.direction() * pinned.distortion_inside(it.route)
  )
  spec fitting = arrangements_of(survey.pattern(), survey.readings)
  claim (result is some(:miscounted)) == not survey.is_fully_pinned()
  claim (result is some(:unexplained(_))) == (survey.is_fully_pinned() and at_odds > 0)
  claim (result is none) == (survey.is_fully_pinned() and at_odds == 0 and fitting <= 1)
  claim if result is some(:unexplained(count)) { count == at_odds }
  claim if result is some(:guess(count, steps)) {
    count == fitting and steps == survey.steps_left()
  }

  if not survey.is_fully_pinned() { return Risk.miscounted }
  unexplained = survey.readings.count(reading => not survey.pins_explain(reading))
  if unexplained > 0 { return Risk.unexplained(unexplained) }
  arrangements = deduce(survey.pattern(), survey.readings).arrangements
  if arrangements > 1 { Risk.guess(arrangements, survey.steps_left()) } else { none }
}

spec fn ended(survey: Survey) -> Survey {
  var last = survey
  last.finish()
  last
}

// Nobody who goes unasked loses the game, or the star for being sure.
pub proof fn no_risk_is_a_sure_win(survey: Survey) {
  claim if Risk.of(survey) returns risk and risk is none and survey.as_pinned() returns _ {
    if Verdict.on(ended(survey)) returns verdict { verdict.stars() >= 2 }
  }

  if Risk.of(survey) returns risk and risk is none and survey.as_pinned() returns pinned {
    full_pins_follow_the_pattern(survey)
    fabrics_that_fit_are_counted(pinned, survey.secret(), survey.readings)
    prove pinned.irregular == survey.secret().irregular
    prove every stitch: Stitch { ended(survey).pin_at(stitch) == pinned.irregular.get(stitch) }
  }
}

// Pins that are said to be unable to win can't, and a guess earns one star if it's right.
pub proof fn each_risk_is_real(survey: Survey) {
  claim if Risk.of(survey) returns risk and Verdict.on(ended(survey)) returns verdict {
    match risk {
      some(:miscounted | :unexplained(_)) => not verdict.is_won
      some(:guess(_, _)) => verdict.stars() == Int(verdict.is_won)
      none => true
    }
  }

  a_winner_is_fully_pinned(ended(survey))
  if ended(survey).is_won() {
    prove survey.as_pinned() == survey.secret()
    prove every it in survey.readings { survey.as_pinned().turn(it.route) == it.turn } by {
      equal_fabrics_read_alike(survey.as_pinned(), survey.secret(), it.route)
    }
  }
}

// The risk is the same wherever the stitches are hidden.
pub proof fn a_risk_gives_nothing_away(a: Survey, b: Survey) {
  require a.pattern() == b.pattern() and a.readings == b.readings and identical(a.marks, b.marks)
  claim Risk.of(a) == Risk.of(b)
}
