// The ending: the fuzz is brushed off, the fabric rises, and the player can turn it over.
import ./cloth { Cloth }
import ./drape { Drape }
import ./game
import ./paint/sculpture { Sculpture }
import ./space { Pose, Vector, eased }
import ./walking

const brushing_seconds = 1.0
const rising_seconds = 5.0
const showing_seconds = 24.0
const ticks_per_second = 300.0
const radians_per_pixel = 0.008

// The piece is given most of a turn, to show all its sides, and is left tipped back.
const final_pose = Pose { spin: 6.0, tilt: 0.75 }

data Shape { cloth: Frozen<Cloth>, drape: Drape }

live fabric = game.survey.revealed()

var shape: Shape? = none
var seconds = 0.0

// How far the player has turned the piece by hand.
var handled = Pose {}

// The player can press the piece flat again, to compare it with the chart.
pub var percent_relaxed = 100

// How much of the fuzzy chart still shows, from 1 down to 0.
pub live fuzz = if @shape is none { 1.0 } else { 1.0 - eased(@seconds, 0.0, brushing_seconds) }

pub live sculpture: Sculpture? = @shape.map(it => sculpture_of(it))

task relax {
  restart on @fabric

  @shape = none
  cloth = Cloth.of(@fabric else return)
  @shape = Shape { drape: Drape.of(cloth), cloth: Frozen.of(cloth) }
  @handled = Pose {}
  @percent_relaxed = 100
  @seconds = 0.0
  if walking.prefers_stillness() { return advance(showing_seconds) }

  var last_frame = await Window.next_frame()
  while @seconds < showing_seconds {
    now = await Window.next_frame()

    // A hidden tab gets no frames, so a long gap isn't counted in full.
    advance(min(now - last_frame, 250.0) / 1000.0)
    last_frame = now
  }
}

fn advance(elapsed: F64) {
  @seconds += elapsed
  ticks = ((@seconds - brushing_seconds) * ticks_per_second).to_int_clamped()
  if edit @shape is some(shape) { shape.drape.run_until(ticks) }
}

pub fn set_percent_relaxed(percent: Int) { @percent_relaxed = percent }

pub fn turn_by(across: F64, down: F64) {
  @handled.spin -= across * radians_per_pixel
  @handled.tilt -= down * radians_per_pixel
}

fn sculpture_of(relaxed: Shape) -> Sculpture {
  freedom = F64(@percent_relaxed) / 100.0
  risen = eased(@seconds, brushing_seconds, rising_seconds)
  spin = @handled.spin + final_pose.spin * eased(@seconds, brushing_seconds, showing_seconds)
  tilt = @handled.tilt + final_pose.tilt * risen
  places = List.filled_by(relaxed.cloth.nodes.size, i => {
    flat = relaxed.cloth.nodes[i].flat
    Vector { x: flat.x, y: flat.y }.toward(relaxed.drape.places[i], freedom)
  })

  Sculpture {
    cloth: relaxed.cloth,
    places,
    pose: Pose { spin: spin * freedom, tilt: tilt * freedom },
    zoom: risen * freedom,
    marks: game.survey.marks,
    route: walking.shown_reading?.route,
  }
}
