// Works the tools with the mouse. Places are given as shares of the canvas's width and height.
import test_tabs { BrowserTab }
import ../bench/window_helpers { on_canvas }
import ../plane/point { Point }
import ./canvas_helpers { canvas }

pub fn point_at(tab: BrowserTab, across: F64, down: F64) {
  box = tab.bounding_box(canvas())
  tab.point_at(canvas(), box.width * across, box.height * down)
}

// Presses with a tool and moves it, but doesn't let go.
pub fn start_drag(tab: BrowserTab, tool: Str, from: Point, to: Point) {
  tab.click(tool)
  point_at(tab, from.x, from.y)
  tab.pointer_down()
  point_at(tab, to.x, to.y)
}

pub fn drag(tab: BrowserTab, tool: Str, from: Point, to: Point) {
  start_drag(tab, tool, from, to)
  tab.pointer_up()
}

// The same, between two pixels of the window.
pub fn drag_pixels(tab: BrowserTab, tool: Str, from: Point, to: Point) {
  tab.click(tool)
  point_at_pixel(tab, from)
  tab.pointer_down()
  point_at_pixel(tab, to)
  tab.pointer_up()
}

pub fn point_at_pixel(tab: BrowserTab, pixel: Point) {
  place = on_canvas(pixel)
  tab.point_at(canvas(), place.x, place.y)
}
