// The jaws only reach a word's tallest letters. So in the vise each letter also rides on two studs,
// which keep it upright and on its line, and close on it as the jaws do. They slide freely from
// side to side, so it's still its neighbors that push it along.
import bytes { Bytes }
import ../plane/point { Point, Segment }
import ../rubber/body { Body }
import ../rubber/patch { Patch }
import ../rubber/piece { Piece, pieces_of }
import ../rubber/snip { Cut }
import ./fitting { Fitting }
import ./rig { Squeeze }

const stud_radius = 0.06

// How far from the rim a stud goes in, as a share of the farthest that it could.
const stud_depth = 0.55

// The studs close by as much as the jaws flatten this height of rubber, however far apart they are.
const closing_height = 0.5

pub type Carriage { one: Patch, other: Patch }
pub Carriage is Bytes

pub fn carriages(body: Body) -> List<Carriage> {
  pieces_of(body).filter(piece => not piece.is_mark()).filter_map(piece => {
    stem = try stem_of(body, piece)
    Carriage {
      one: try Patch.around(body, stem.from, stud_radius),
      other: try Patch.around(body, stem.to, stud_radius),
    }
  })
}

// How much a line's slant counts against its height. A stress that's on the diagonal lines up with
// the filters as they start, and so looks dark.
const slant_cost = 0.7

// The best upright line through thick rubber. Pressed anywhere else, a springy letter such as f
// would just bend at a hairline.
fn stem_of(body: Body, piece: Piece) -> Segment? {
  core = piece.core(body, stud_depth)
  rim = piece.rim.map(edge => edge.segment(body.mesh.nodes))
  var stem: Segment? = none, most = 0.0
  for i, from in core {
    for to in core[..i] {
      line = Segment { from, to }
      worth = (to.y - from.y).abs() - slant_cost * (to.x - from.x).abs()
      if worth > most and rim.all(edge => edge.crossing(line) is none) {
        stem = line
        most = worth
      }
    }
  }

  stem
}

pub fn Carriage.refitted(self, cut: Cut) -> Carriage? {
  Carriage { one: try @one.refitted(cut), other: try @other.refitted(cut) }
}

pub fn Carriage.act(self, edit body: Body, squeeze: Squeeze) {
  (one, other) = (@one.pose(body), @other.pose(body))
  stem = Segment { from: @one.spot, to: @other.spot }
  middle = Point((one.place.x + other.place.x) / 2.0, squeeze.moved(stem.at(0.5)).y)
  half = stem.direction() * ((stem.length() - closing_height * (1.0 - squeeze.scale.y)) / 2.0)
  firmness = min(@one.firmness, @other.firmness)
  @one.load(edit body, one, (middle - half - one.place) * firmness)
  @other.load(edit body, other, (middle + half - other.place) * firmness)
}

pub fn Carriage.fittings(self, body: Body) -> List<Fitting> {
  [:stud(@one.pose(body).place), :stud(@other.pose(body).place)]
}
