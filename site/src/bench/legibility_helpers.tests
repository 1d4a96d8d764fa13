// Looks at a word as its reader would, knowing nothing of how a rig holds it.
import unicode
import ../lettering/typeface { Typeface }
import ../lettering/typeset { cast_word }
import ../lettering/word { Word }
import ../light/filters { Filters }
import ../light/polariscope { Polariscope, black }
import ../plane/point { Point }
import ../rubber/body { Body }
import ./bench { Bench }
import ./clock_helpers { hold }
import ./rig { Percent, Rig }

// The nodes of each of a character's pieces, with the largest piece first. A space has none.
data Letter { character: Char, pieces: List<List<Int>> }

pub type Watch { pub bench: Bench, letters: List<Letter> }

pub fn Watch.new(text: Str, face: Typeface = :sans, rig: Rig = :vise) -> Watch {
  bench = Bench(Word.read(text), face, rig)
  pieces = bench.body.mesh.pieces()
  var letters = List<Letter>(), done = 0
  for character in text.chars {
    count = cast_word(Word.read("{character}"), face).mesh.pieces().size
    own = pieces[done..done + count].sorted_by(piece => -piece.size)
    letters.push(Letter { character, pieces: own })
    done += count
  }

  Watch { bench, letters }
}

// Looks at the word ten times a second while a load is held, and returns the first misreadings.
pub fn Watch.hold(edit self, load: Percent, time: Duration) -> List<Text> {
  var seen = List<Text>()
  for _ in 0..time.ms() / 100 {
    hold(edit @bench, load, 100ms)
    if seen.is_empty() { seen = @misreadings() }
  }

  seen
}

const capital_height = 0.73

// Each way in which the word doesn't read as it was typed.
pub fn Watch.misreadings(self) -> List<Text> {
  body = @bench.body
  var faults = List<Text>(), before: Letter? = none, is_after_space = false
  for letter in @letters {
    if letter.pieces.is_empty() {
      is_after_space = true
      continue
    }

    for fault in letter.faults(body) { faults.push("{letter.character} {fault}") }
    if before is some(left) {
      if letter.middle(body.positions).x <= left.middle(body.positions).x {
        faults.push("{letter.character} is out of order")
      }

      if is_after_space and letter.distance_to(left, body) < 0.09 {
        faults.push("{letter.character} has lost its space")
      }
    }

    before = letter
    is_after_space = false
  }

  faults
}

fn Letter.faults(self, body: Body) -> List<Text> {
  (cast, now) = (body.mesh.nodes, body.positions)
  drift = @middle(now) - @middle(cast)
  var faults = List<Text>()
  for piece in @pieces {
    (from, to) = (middle_of(piece, cast), middle_of(piece, now))
    var turn = Point {}
    for node in piece { turn += (now[node] - to) * (cast[node] - from).conjugate() }
    if turn.y.atan2(turn.x).abs() > 15.0.to_radians() { faults.push("has turned") }
    if (to.y - from.y).abs() > capital_height / 5.0 { faults.push("is off its line") }
    if (to - from).distance_to(drift) > capital_height / 5.0 { faults.push("has lost a mark") }
    if piece.any(node => (now[node] - to).distance_to(cast[node] - from) > capital_height / 4.0) {
      faults.push("is out of shape")
    }
  }

  faults
}

fn middle_of(piece: [Int], places: [Point]) -> Point {
  var sum = Point {}
  for node in piece { sum += places[node] }
  sum / F64(piece.size)
}

fn Letter.middle(self, places: [Point]) -> Point { middle_of(@pieces[0], places) }

fn Letter.nodes(self) -> List<Int> { @pieces.flat_map(piece => piece) }

fn Letter.distance_to(self, other: Letter, body: Body) -> F64 {
  gap_between(@nodes(), other.nodes(), body)
}

pub fn gap_between(one: [Int], other: [Int], body: Body) -> F64 {
  var least = F64.infinity()
  for node in one {
    for across in other {
      least = min(least, body.positions[node].distance_to(body.positions[across]))
    }
  }

  least
}

// The letters that don't touch the next one.
pub fn Watch.loose_letters(self) -> List<Char> {
  var loose = List<Char>()
  for i in 1..@letters.size {
    (left, right) = (@letters[i - 1], @letters[i])
    if left.pieces.is_empty() or right.pieces.is_empty() { continue }
    if left.distance_to(right, @bench.body) > 0.6 * @bench.body.grain { loose.push(left.character) }
  }

  loose
}

// How far each node's color is from gray, between crossed filters.
fn Watch.chromas(self) -> List<Int> {
  scope = Polariscope(Filters {})
  @bench.body.stresses().map(stress => {
    color = scope.color_of(stress.leveled())
    Int(max(color.red, max(color.green, color.blue)) - min(color.red, min(color.green, color.blue)))
  })
}

// The letters and digits of which less than a given share is vivid.
pub fn Watch.duller_than(self, share: F64) -> List<Char> {
  chromas = @chromas()
  @letters
    .filter(letter => unicode.is_letter(letter.character) or letter.character.is_digit())
    .filter(letter => {
      nodes = letter.nodes()
      F64(nodes.count(node => chromas[node] > 80)) < share * F64(nodes.size)
    })
    .map(letter => letter.character)
}

// Whether the whole word is black, and every spot is back where it was cast.
pub fn Watch.is_dark_and_home(self) -> Bool {
  (body, scope) = (@bench.body, Polariscope(Filters {}))
  body.stresses().all(stress => scope.color_of(stress.leveled()) == black)
    and @letters.all(letter => {
      letter.nodes().all(node => body.positions[node].distance_to(body.mesh.nodes[node]) < 0.01)
    })
}
