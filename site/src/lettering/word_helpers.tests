// Makes up words for tests. Some tests pin a seed that once failed, so a change to what these draw,
// or to the order that they draw it in, would have those try something else.
import random { Rng }
import ./alphabet

// A longer word is cast in coarser triangles. Spaces at the end take no room, so they give a short
// word those triangles, and it's still quick to run.
pub fn padded(text: Str, spaces: Int) -> Text { text + " ".repeat(spaces) }

// These give a word of up to three characters each of the three sizes of triangle.
pub const paddings: List<Int> = [0, 4, 9]

pub fn padded_at_random(text: Str, edit rng: Rng, choices: [Int] = paddings) -> Text {
  padded(text, choices[rng.below(choices.size)])
}

// Two characters, padded at random. Neither is a space, which is the first in the alphabet.
pub fn any_padded_pair(edit rng: Rng) -> Text {
  var text = ""
  for _ in 0..2 {
    text.push_char(alphabet.characters[1 + rng.below(alphabet.characters.size - 1)])
  }

  padded_at_random(text, edit rng)
}
