// The pattern book, for choosing what to play.
import icons { Icon }
import widgets/dialog

import ../game
import ../grid { stitches_within }
import ../paint/yarns { yarn_of_round }
import ../patterns { Pattern }
import ../plane { middle_of }
import ../saving
import ../stars
import ../words { goal_words }
import ./ending { Stars }

pub view PatternBook(on.close) {
  <dialog.Dialog class="book" aria-label="Pattern book" on.close={on.close()}>
    <header>
      <h2>"Pattern book"</h2>
      <button class="ghost icon" aria-label="Close" on.click={on.close()}>
        <Icon name={icons.x}/>
      </button>
    </header>
    <ul>
      for pattern in Pattern.all {
        <li>
          <PatternCard
            pattern={pattern}
            on.choose={
              saving.open(pattern)
              on.close()
            }
          />
        </li>
      }
    </ul>
  </dialog.Dialog>
}

view PatternCard(pattern: Pattern, on.choose) {
  <button class="plain" aria-current={pattern == game.pattern} on.click={on.choose()}>
    <Swatch pattern={pattern}/>
    <b>{pattern.title}</b>
    <small>{goal_words(pattern)}</small>
    <Stars count={stars.best_for(pattern)}/>
    if saving.is_under_way(pattern) { <span class="badge">"Under way"</span> }
  </button>
}

view Swatch(pattern: Pattern) {
  <svg class="swatch" viewBox="-10 -8.8 20 17.6" aria-hidden="true">
    for i, stitch in stitches_within(pattern.rounds) key i {
      yarn = yarn_of_round(pattern, stitch.round())
      <circle
        cx={middle_of(stitch).x}
        cy={middle_of(stitch).y}
        r="0.84"
        fill="hsl({yarn.hue} {yarn.saturation}% {yarn.lightness}%)"
      />
    }
  </svg>
}
