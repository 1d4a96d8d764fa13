// What's typed is either cast exactly or refused. It's never trimmed, shortened or respelled.
import ./alphabet { can_cast }

// Any more would be too small to see the bands in.
pub const longest_word = 12

pub data Word { characters: List<Char> }
  where characters.size <= longest_word and characters.all(can_cast)

pub const no_word = Word { characters: [] }

pub type Refusal = too_long | no_mold(Char)

pub fn Word.read(text: Str) -> Word {
  spec typed = text.chars.list()
  claim succeeds == (typed.size <= longest_word and typed.all(can_cast))
  claim if succeeds { result.characters == typed }

  characters = text.chars.list()
  if characters.first_where(character => not can_cast(character)) is some(stranger) {
    fail Refusal.no_mold(stranger)
  }

  if characters.size > longest_word { fail Refusal.too_long }
  Word { characters }
}
