import ../lettering/typeface { Typeface }
import ../lettering/word { Word }
import ../rubber/mesh { Mesh }
import ./bench { Bench }
import ./clock_helpers { hold }
import ./crumbs { crumb_nodes, crumbs_on }
import ./snip_helpers { snip, snip_across }
import ./table_helpers { boxes_of, table_of }

// Where each node is in the print.
fn places_in(print: Print, body: Body) -> List<Point> {
  sight = print.frame.in_sight
  expect (sight.width() / sight.height()).is_near(F64(print.width) / F64(print.height), 1e-9)
  body.positions.map(point => (point - sight.at(Point {})) * (F64(print.width) / sight.width()))
}

test "the pieces fill a print up to its margin, wherever they've gone" {
  set_time_limit(120s)
  var bench = Bench(Word.read(each("I", ".", "-", "j  W")), each(Typeface.sans, :italic), :threads)

  // This cuts the threads of the first letter, which has far to fall in so tall a window.
  word = Rect.around(bench.body.positions)
  snip(edit bench, Point(-0.5, word.top - 0.1), Point(0.45, word.top - 0.1))
  hold(edit bench, 100, 1050ms, aspect: 0.5)
  expect Rect.around(bench.body.positions).bottom > word.bottom + 0.2

  print = print_of(bench.body, Filters {}) else panic("there's rubber")
  inked = Rect.around(places_in(print, bench.body)).grown(1.5, 1.5)
  margins = [
    inked.left,
    inked.top,
    F64(print.width) - inked.right,
    F64(print.height) - inked.bottom,
  ]
  expect max(print.width, print.height) == 3000
    and margins.all(pixels => 149.999 < pixels < 150.501)
}

expect print_of(Bench(Word.read(" "), :sans, :vise).body, Filters {}) is none

// The rubber as it lies, as if its crumbs had been lifted off in no time at all.
fn lifted_off(body: Body, crumbs: Set<Int>) -> Body {
  kept = List.filled_by(body.positions.size, node => node).filter(node => not crumbs.has(node))
  mesh = Mesh {
    nodes: kept.map(node => body.mesh.nodes[node]),
    triangles: body.mesh.triangles
      .filter(triangle => triangle.corners().all(node => kept.has(node)))
      .map(triangle => triangle.renumbered(node => kept.find(node) else panic("it's kept"))),
  }

  Body.posed(mesh, kept.map(node => body.positions[node]), body.grain)
}

// The color at a pixel of the whole print, before the hairline is drawn.
fn green_at(print: Print, x: Int, y: Int) -> u8 {
  picture = print.frame.picture
  (across, down) = (x - picture.left, y - picture.top)
  if not (0 <= across < picture.width and 0 <= down < picture.height) {
    return print.frame.backdrop
  }

  picture.pixels[4 * (down * picture.width + across) + 1]
}

test "what's left keeps its shape and bands, though a crumb was pressing on it" {
  set_time_limit(120s)
  var table = table_of("II")
  stem = boxes_of(table)[0]
  snip_across(edit table.bench, stem, 0.25)
  hold(edit table.bench, 100, 1250ms)
  (body, crumbs) = (table.bench.body, crumb_nodes(table))
  expect crumbs_on(table).size == 1 and crumbs.any(node => body.stresses()[node].orders() > 1.0)

  filters = Filters { back: each(45, 10) }
  print = print_of(body, filters, left_out: crumbs) else panic("there's rubber")
  plain = print_of(lifted_off(body, crumbs), filters) else panic("there's rubber")
  expect (print.width, print.height) == (plain.width, plain.height)
  expect print.frame.in_sight == plain.frame.in_sight

  // A rim's edges come in no particular order.
  expect print.frame.rim.size == plain.frame.rim.size
  expect plain.frame.rim.all(edge => print.frame.rim.has(edge))
  for y in 0..print.height {
    for x in 0..print.width { expect green_at(print, x, y) == green_at(plain, x, y) }
  }

  expect print.frame.picture.pixels.count(level => 0 < level < 255) > 1_000_000
}

test "there's no print if everything is left out" {
  var table = table_of("I")
  stem = boxes_of(table)[0]
  for down in [0.25, 0.5, 0.75] { snip_across(edit table.bench, stem, down) }
  (body, crumbs) = (table.bench.body, crumb_nodes(table))
  expect PrintOffer(body, crumbs) == PrintOffer { with_crumbs: true, without_crumbs: false }
  expect print_of(body, Filters {}, left_out: crumbs) is none
}
