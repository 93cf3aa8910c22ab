// What's shown once the fabric has been let go.
import icons { Icon }

import ../game
import ../hints
import ../lessons { wasted_steps }
import ../patterns { Pattern }
import ../relaxing
import ../saving
import ../verdict { Verdict }

pub view Scorecard(verdict: Verdict) {
  (walked, par) = (game.survey.steps_walked(), game.pattern.par)
  wasted = wasted_steps(hints.lessons)

  <ul class="scorecard">
    <Award is_earned={verdict.stars() >= 1} label="Pin every irregular stitch"/>
    <Award is_earned={verdict.stars() >= 2} label="…with readings that leave no doubt"/>
    <Award is_earned={verdict.stars() >= 3} label="…in {par} steps or fewer (you took {walked})"/>
  </ul>
  if verdict.was_helped {
    <p class="remark">"A suggestion was shown, so this game earns two stars at most."</p>
  }
  if wasted > 0 { <p class="remark">"{wasted} steps taught nothing."</p> }
}

view Award(is_earned: Bool, label: Str) {
  <li class.earned={is_earned}>
    <span
      class="star"
      class.earned={is_earned}
      role="img"
      aria-label={if is_earned { "Earned" } else { "Missed" }}
    >
      <Icon name={icons.star}/>
    </span>
    {label}
  </li>
}

pub view Stars(count: Int) {
  <span class="stars" role="img" aria-label="{count} of 3 stars">
    for star in 0..3 {
      <span class="star" class.earned={star < count}><Icon name={icons.star}/></span>
    }
  </span>
}

// The ways on take the place of the Relax button, so they let a second click on that go by.
pub action linger() {
  restart if running

  await sleep(1s)
}

pub view EndingActions(verdict: Verdict) {
  next = Pattern.all.get(Int(game.pattern) + 1)

  <button
    class.primary={not verdict.is_won or next is none}
    disabled={linger.running}
    on.click={saving.start_afresh(game.pattern)}
  >
    "Play again"
  </button>
  if next is some(pattern) {
    <button
      class.primary={verdict.is_won}
      disabled={linger.running}
      on.click={saving.go_on_to(pattern)}
    >
      "Next pattern" <Icon name={icons.arrow_right}/>
    </button>
  }
}

pub view FlatnessSlider() {
  <label class="flatness">
    <span aria-hidden="true">"Flat"</span>
    <input
      type="range"
      aria-label="How relaxed the fabric is"
      min="0"
      max="100"
      value={relaxing.percent_relaxed}
      on.input={relaxing.set_percent_relaxed(value)}
    />
    <span aria-hidden="true">"Relaxed"</span>
  </label>
}
