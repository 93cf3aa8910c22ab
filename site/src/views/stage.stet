// The canvas, and the loop that keeps it painted.
import browser

import ../drawing
import ../game
import ../hints
import ../paint/canvases
import ../paint/scene { Painter, Scene }
import ../plane { Frame }
import ../relaxing
import ../walking
import ../words { turn_figure }
import ./dial { Dial }
import ./ending { FlatnessSlider }
import ./keys { CursorReport }
import ./pointer
import ./undoing { UndoReport }

live scene = Scene {
  doubts: hints.doubts,
  walked: walking.readings.map(reading => reading.route),
  marks: game.survey.marks,
  draft: drawing.shown_draft,
  trail: drawing.sketch?.trail,
  reading: walking.shown_reading,
  progress: walking.progress,
  has_example: game.pattern == :acorn and drawing.is_untouched,
  cursor: keys.cursor,
  sculpture: relaxing.sculpture,
  fuzz: relaxing.fuzz,
}

pub view Stage() {
  <div class="stage">
    <Canvas/>
    <CursorReport/>
    <UndoReport/>
    <p class="tally narrow-only" aria-hidden="true">
      <b>{game.survey.steps_left()}</b>" steps left"
    </p>
    if game.survey.is_over { <FlatnessSlider/> }
    if walking.shown_reading is some(reading) {
      <div class="gauge">
        <Dial sixths={F64(reading.turn) * walking.progress}/>
        if not walking.is_walking { <b>{turn_figure(reading.turn)}</b> }
      </div>
    }
  </div>
}

view Canvas() {
  <canvas
    role="application"
    tabindex="0"
    aria-label={
      if game.survey.is_over { "The fabric in its real shape" } else { "The crochet chart" }
    }
    class.relaxed={game.survey.is_over}
    on.keydown={keys.press_on_chart(event)}
    on.pointerdown={
      keys.hide_cursor()
      pointer.press(event)
    }
    on.pointermove={pointer.move(event)}
    on.pointerup={pointer.lift(event)}
    on.pointercancel={pointer.cancel(event)}
    on.mount={await keep_painted(element)}
  ></canvas>
}

fn keep_painted(canvas: HTMLCanvasElement) {
  pen = canvases.pen_on(canvas) else return
  var painter = fitted_painter(canvas), painted: Scene? = none, wipes_seen = canvases.wipes
  loop {
    _ = await Window.next_frame()
    if painter.frame != frame_of(canvas) or painter.pattern != game.pattern {
      painter = fitted_painter(canvas)
      painted = none
    }

    if wipes_seen != canvases.wipes {
      wipes_seen = canvases.wipes
      painter.renew_pictures()
      painted = none
    }

    // Most of the time nothing moves, and there's no need to paint.
    if painted == @scene { continue }
    painter.paint(pen, @scene)
    painted = @scene
  }
}

// This is in the screen's own pixels, so that the picture is sharp.
fn frame_of(canvas: HTMLCanvasElement) -> Frame {
  sharpness = min(window.device_pixel_ratio, 2.0)
  width = max((F64(canvas.client_width) * sharpness).round(), 1.0)
  height = max((F64(canvas.client_height) * sharpness).round(), 1.0)
  Frame { width, height, rounds: game.pattern.rounds }
}

fn fitted_painter(canvas: HTMLCanvasElement) -> Painter {
  frame = frame_of(canvas)
  canvas.width = frame.width
  canvas.height = frame.height
  Painter(game.pattern, frame)
}
