// What there is to find, and how much walking is left to find it with.
import ../game
import ../hints
import ../patterns { Kind, Pattern }
import ../walking
import ../words { goal_words, kind_words, obstacle_words }
import ./ending { Scorecard }

pub view Brief() {
  <section class="brief">
    <hgroup>
      <p>"Piece {Int(game.pattern) + 1} of {Pattern.all.size} · {game.pattern.title}"</p>
      <h2>{goal_words(game.pattern)}</h2>
    </hgroup>
    <ul class="kinds">
      for kind in game.pattern.kinds() {
        <li>
          <PinHead kind={kind}/>
          <span>"A " <b>{kind.name}</b> " has {kind_words(game.pattern, kind)}"</span>
          <PinCount kind={kind}/>
        </li>
      }
    </ul>
    <Allowance/>
    if game.verdict is some(verdict) { <Scorecard verdict={verdict}/> } else { <Hints/> }
  </section>
}

view PinCount(kind: Kind) {
  (placed, wanted) = (game.survey.pins_of(kind), game.pattern.count_of(kind))

  <span class="pin-count" class.full={placed == wanted} class.over={placed > wanted}>
    <b>"{placed} of {wanted}"</b>
    " pinned"
  </span>
}

view Hints() {
  count = hints.deduction.arrangements

  <div class="hints">
    <p>
      <b id="arrangements">{count.with_commas()}</b>
      if count == 1 { " arrangement fits your readings" } else { " arrangements still fit" }
    </p>
    if count > 1 and game.survey.is_out_of_steps() and not walking.is_walking {
      <small>"{obstacle_words(:too_few_steps)}."</small>
    }
    <label>
      <input
        type="checkbox"
        role="switch"
        checked={hints.is_shading}
        on.change={hints.set_shading(checked)}
      />
      "Dim the unlikely stitches"
    </label>
  </div>
}

view Allowance() {
  left = game.survey.steps_left()

  <div class="allowance">
    <p><b id="steps-left">{left}</b> " of {game.pattern.steps} steps left"</p>
    <small>"{game.survey.steps_walked()} walked, par {game.pattern.par}"</small>
    <div class="skein" aria-hidden="true">
      <div style.width="{100.0 * F64(left) / F64(game.pattern.steps)}%"></div>
    </div>
  </div>
}

view PinHead(kind: Kind) {
  <svg class="pin-head {kind.name}" viewBox="-10 -10 20 20" aria-hidden="true">
    <circle r="10"/>
    <path d={kind.symbol}/>
  </svg>
}
