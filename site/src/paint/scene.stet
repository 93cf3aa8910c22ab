// A scene is everything that the canvas shows at one moment.
import browser

import ../draft { Draft }
import ../grid { Corner, Stitch }
import ../loops { Loop }
import ../patterns { Pattern }
import ../plane { Frame }
import ../spotting { Layout }
import ../survey { Mark, Reading }
import ./beetle { paint_walker }
import ./chart { chart_picture }
import ./example { paint_example }
import ./marks { paint_cursor, paint_doubts, paint_marks }
import ./pen { Pen, enter }
import ./sculpture { Petals, Sculpture, paint_sculpture }
import ./threads { gold, paint_draft, paint_loop, paint_tacking, paint_trail }

pub data Scene {
  doubts: Map<Stitch, F64>,
  walked: List<Loop>,
  marks: Map<Stitch, Mark>,
  draft: Draft,
  trail: List<Corner>?,
  reading: Reading?,
  progress: F64,
  has_example: Bool,
  cursor: Stitch?,
  sculpture: Sculpture?,
  fuzz: F64,
}

// Keeps the pictures that are slow to draw, for as long as the pattern and the size stay the same.
pub type Painter {
  pub readonly pattern: Pattern,
  pub readonly frame: Frame,
  chart: HTMLCanvasElement,
  petals: Petals = Petals(),
  layout: Layout = Layout(),
}

pub fn Painter.new(pattern: Pattern, frame: Frame) -> Painter {
  Painter { pattern, frame, chart: chart_picture(pattern, frame) }
}

// The layout is kept, so that the close-ups stay where they were.
pub fn Painter.renew_pictures(edit self) {
  @chart = chart_picture(@pattern, @frame)
  @petals = Petals()
}

pub fn Painter.paint(edit self, pen: Pen, scene: Scene) {
  pen.reset()
  if scene.sculpture is some(sculpture) {
    paint_sculpture(pen, @frame, @pattern, sculpture, scene.fuzz, edit @petals, edit @layout)
  }

  if scene.fuzz > 0.0 { @paint_chart(pen, scene) }
}

fn Painter.paint_chart(self, pen: Pen, scene: Scene) {
  pen.reset_transform()
  pen.global_alpha = scene.fuzz
  pen.draw_image(@chart, 0, 0)
  enter(pen, @frame)
  paint_doubts(pen, scene.doubts, scene.marks)
  for route in scene.walked { paint_tacking(pen, route) }
  if scene.has_example { paint_example(pen) }
  if scene.reading is some(reading) { paint_loop(pen, reading.route, @pattern.rounds, gold) }
  paint_draft(pen, scene.draft, @pattern.rounds)
  if scene.draft == :empty_line and scene.trail is some(trail) { paint_trail(pen, trail) }
  if scene.reading is some(reading) { paint_walker(pen, reading, scene.progress, @pattern.rounds) }
  paint_marks(pen, scene.marks)
  if scene.cursor is some(stitch) { paint_cursor(pen, stitch) }
}
