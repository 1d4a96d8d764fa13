// The window of 1280 by 800 that a page test opens in, and that tests give their pixels in.
import ../plane/point { Point }

pub const canvas_size = Point(1280.0, 534.0)

const canvas_corner = Point(0.0, 75.0)

// A pixel of the window, measured from the canvas's top left corner.
pub fn on_canvas(pixel: Point) -> Point { pixel - canvas_corner }

// The other way round.
pub fn in_window(place: Point) -> Point { place + canvas_corner }
