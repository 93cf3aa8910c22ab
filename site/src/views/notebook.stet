// The readings so far, with the latest first.
import ../game
import ../grid { stitches_within }
import ../hints
import ../lessons { Lesson }
import ../loops { Loop }
import ../plane { place_of }
import ../survey { Reading }
import ../walking
import ../words { contents_words, finding_words, lesson_words, route_words, turn_figure }
import ./dial { Dial, svg_points }

live chart_edge =
  Loop.outlining(stitches_within(game.pattern.rounds)) else panic("a chart is whole")

pub view Notebook() {
  <section class="notebook" aria-label="Notebook">
    if walking.readings.is_empty() and not game.survey.is_over {
      <div class="blank-page">
        <p>
          "Missing stitches make crochet cup, and extra ones make it ruffle. This piece has been "
          "pressed flat, and it's too fuzzy to see where they are."
        </p>
        <p>"But the beetle can tell. Each loop that it walks is noted here."</p>
      </div>
    }
    <ol reversed>
      for i, reading in reverse walking.readings key i {
        <li><Entry index={i} reading={reading} lesson={hints.lessons[i]}/></li>
      }
    </ol>
  </section>
}

view Entry(index: Int, reading: Reading, lesson: Lesson) {
  <button class="plain" aria-pressed={walking.chosen == index} on.click={walking.choose(index)}>
    <Thumbnail route={reading.route}/>
    <span class="finding">
      <b>{finding_words(game.pattern, reading)}</b>
      <small>{route_words(game.pattern, reading.route)}</small>
      <small class="lesson">
        {lesson_words(lesson)}
        if lesson.taught_nothing() { " " <mark>"Taught nothing"</mark> }
      </small>
      if game.survey.revealed() is some(fabric) {
        <small class="contents">{contents_words(fabric, reading.route)}</small>
      }
      if hints.is_at_odds(reading) {
        <small class="at-odds">"Your pins don't explain this"</small>
      }
    </span>
    <span class="turn"><Dial sixths={F64(reading.turn)}/>{turn_figure(reading.turn)}</span>
  </button>
}

view Thumbnail(route: Loop) {
  reach = 1.75 * F64(game.pattern.rounds) + 1.2

  <svg class="thumbnail" viewBox="{-reach} {-reach} {2.0 * reach} {2.0 * reach}" aria-hidden="true">
    <polygon points={svg_points(@chart_edge.path.map(place_of))}/>
    <polygon class="inside" points={svg_points(route.path.map(place_of))}/>
  </svg>
}
