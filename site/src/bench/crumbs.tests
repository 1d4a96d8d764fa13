import random
import ../lettering/alphabet
import ../lettering/typeface { Typeface }
import ../lettering/word_helpers { padded, padded_at_random, paddings }
import ../plane/point { Point }
import ../plane/rect { Rect }
import ../rubber/mesh { Mesh }
import ./clock_helpers { hold }
import ./rig { Rig }
import ./snip_helpers { snip, snip_across }
import ./table_helpers { boxes_of, table_of }

// How many pieces there are, and how many of those are crumbs.
fn counts(table: Table) -> (Int, Int) { (boxes_of(table).size, crumbs_on(table).size) }

test "a capital is the same height in each typeface" {
  expect boxes_of(table_of("H", each(Typeface.all)))[0].height().is_near(capital_height, 1e-4)
}

test "no character has a crumb until it's cut" {
  set_time_limit(120s)
  (face, spaces) = (each(Typeface.all), each(paddings))
  for character in alphabet.characters {
    text = padded("{character}", spaces)
    expect (text, crumbs_on(table_of(text, face)).size) == (text, 0)
  }
}

test "an accent that was typed apart from its letter isn't a crumb" {
  expect counts(table_of("e\u{301}и\u{306}")) == (4, 0)
}

expect crumbs_on(Table { ..table_of(""), text: "♥" }).is_empty()

// An I is 385 by 1493 in the font's units, so the limit is 43.1% of it. The slot takes 1.7% from
// each side.
test "a part of an I is a crumb up to the limit, whatever load is on it" {
  (down, crumbs) = each((0.25, 1), (0.44, 1), (0.456, 0), (0.5, 0), (0.544, 0), (0.56, 1))
  var table = table_of("I")
  snip_across(edit table.bench, boxes_of(table)[0], down)
  expect counts(table) == (2, crumbs)
  hold(edit table.bench, 100, 1250ms)
  expect counts(table) == (2, crumbs)
}

test "each quarter of an I is a crumb, though none has moved" {
  var table = table_of("I")
  box = boxes_of(table)[0]
  for down in [0.25, 0.5, 0.75] { snip_across(edit table.bench, box, down) }
  expect counts(table) == (4, 4)
}

fn dot_of(table: Table) -> Rect {
  boxes_of(table).min_by(box => box.height()) else panic("there's rubber")
}

test "a dot stays when it's notched or trimmed, but not when it's cut into bits" {
  var table = table_of("i", each(Typeface.all))
  (dot, uncut) = (dot_of(table), table.bench.body.mesh)
  snip(edit table.bench, dot.at(Point(0.5, 0.2)), dot.at(Point(0.5, 0.2)))
  expect table.bench.body.mesh != uncut and counts(table) == (2, 0)
  snip(edit table.bench, dot.at(Point(0.5, -0.1)), dot.at(Point(0.5, 1.1)))
  expect counts(table) == (3, 2)

  var trimmed = table_of(".", table.face)
  snip_across(edit trimmed.bench, dot_of(trimmed), 0.3)
  expect counts(trimmed) == (2, 1)
}

test "a whole dot stays when its thread is cut" {
  var table = table_of("i", rig: :threads)
  dot = dot_of(table)
  snip_across(edit table.bench, dot, -0.5)
  hold(edit table.bench, 55, 2100ms)
  expect dot_of(table).top > dot.bottom and counts(table) == (2, 0)
}

test "a scrap that's bigger than the dot beside it is a crumb" {
  var table = table_of("I.")
  snip_across(edit table.bench, boxes_of(table)[0], 0.35)
  expect counts(table) == (3, 1)
  expect crumbs_on(table)[0].bounds.bottom < dot_of(table).top
}

fn area_by_triangles(mesh: Mesh, nodes: [Int]) -> F64 {
  own = Set.of(nodes)
  mesh.triangles.filter(triangle => own.has(triangle.a)).sum(triangle => triangle.area(mesh.nodes))
}

// A slow model, which finds the piece that each was cut from by how near their nodes are.
fn plain_crumbs(cut: Mesh, uncut: Mesh) -> List<List<Int>> {
  cut.pieces().filter(piece => {
    area = area_by_triangles(cut, piece)
    if area >= 0.243 * 0.243 { return false }
    source = uncut.pieces().min_by(whole => {
      piece.sum(node => whole.map(i => uncut.nodes[i].distance_to(cut.nodes[node])).min() else 0.0)
    })

    area <= area_by_triangles(uncut, source else panic("there's rubber")) / 2.0
  })
}

const dotted: List<Char> = "ij!?:;%äéÅйİ\"".chars.list()

test "the crumbs of any snipped word are those that a plain model finds" (
  seed: u32,
  face: Typeface,
  rig: Rig,
) {
  set_time_limit(120s)
  var rng = random.new(seed)
  any_character = alphabet.characters[rng.below(alphabet.characters.size)]
  text = "{dotted[rng.below(dotted.size)]}{any_character}"
  var table = table_of(padded_at_random(text, edit rng), face, rig)
  uncut = copy table.bench.body.mesh
  for _ in 0..6 {
    hold(edit table.bench, rng.below(101), 50ms)
    boxes = boxes_of(table)
    if boxes.is_empty() { break }
    box = boxes[rng.below(boxes.size)].grown(0.03, 0.03)
    snip(edit table.bench, box.at(Point(0.0, rng.float())), box.at(Point(1.0, rng.float())))
    expect crumbs_on(table).map(crumb => crumb.nodes) == plain_crumbs(table.bench.body.mesh, uncut)
  }
}
