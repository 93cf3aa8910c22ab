// The browser may take any canvas away, as when it restarts its graphics, and gives it back empty.
import browser

// This goes up whenever that happens, to a canvas that's shown or to one that isn't.
pub var wipes = 0

pub fn pen_on(canvas: HTMLCanvasElement) -> CanvasRenderingContext2D? {
  canvas.on_contextrestored(_ => @wipes += 1)
  canvas.get_context("2d")
}
