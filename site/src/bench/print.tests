import ../lettering/typeface { Typeface }
import ../lettering/word { Word }
import ../plane/point { Point }
import ./bench { Bench }

// Where each node is in the print.
fn places_in(print: Print, body: Body) -> List<Point> {
  sight = print.frame.in_sight
  expect (sight.width() / sight.height()).is_near(F64(print.width) / F64(print.height), 1e-9)
  body.positions.map(point => (point - sight.at(Point {})) * (F64(print.width) / sight.width()))
}

test "the pieces fill a print up to its margin, wherever they've gone" {
  set_time_limit(120s)
  var bench = Bench(Word.read(each("I", ".", "-", "j  W")), each(Typeface.sans, :italic), :threads)
  bench.adjust(100, 0.5)

  // This cuts the threads of the first letter, which falls.
  word = Rect.around(bench.body.positions)
  bench.press(1, :snip, Point(-0.5, word.top - 0.1))
  bench.move(1, Point(0.45, word.top - 0.1))
  bench.lift(1)
  for _ in 0..500 { bench.tick() }
  expect Rect.around(bench.body.positions).bottom > word.bottom + 0.2

  print = print_of(bench.body, Filters {}) else panic("there's rubber")
  inked = Rect.around(places_in(print, bench.body)).grown(1.5, 1.5)
  margins = [
    inked.left,
    inked.top,
    F64(print.width) - inked.right,
    F64(print.height) - inked.bottom,
  ]
  expect max(print.width, print.height) == 3000
    and margins.all(pixels => 149.999 < pixels < 150.501)
}

expect print_of(Bench(Word.read(" "), :sans, :vise).body, Filters {}) is none
