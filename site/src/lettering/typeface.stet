// The typefaces. Their outlines are picked out at build time, so the page doesn't download the
// fonts.
import ./alphabet
import ./truetype { Font, Knot }

pub table Typeface | label: Str {
  sans             | "Sans"
  serif            | "Serif"
  italic           | "Italic"
}

pub const units_per_em = 2048

// In ems. It's the same in each typeface.
pub const capital_height = 1493.0 / F64(units_per_em)

pub data Glyph { character: Char, contours: List<List<Knot>> }

const sans_font: [u8] = embed "fonts/DejaVuSans-Bold.ttf"
const serif_font: [u8] = embed "fonts/DejaVuSerif-Bold.ttf"
const italic_font: [u8] = embed "fonts/DejaVuSerif-BoldItalic.ttf"

const sans_glyphs: List<Glyph> = glyphs_in(sans_font)
const serif_glyphs: List<Glyph> = glyphs_in(serif_font)
const italic_glyphs: List<Glyph> = glyphs_in(italic_font)

fn glyphs_in(bytes: [u8]) -> List<Glyph> {
  font = Font(bytes)
  if font.units_per_em() != units_per_em { panic("the font has another scale") }
  alphabet.characters.map(character => Glyph {
    character,
    contours: font.contours_of(character) else panic("the font lacks a character"),
  })
}

pub fn Typeface.glyph(self, character: Char) -> Glyph {
  claim result.character == character

  glyphs: [Glyph] = match self {
    :sans => sans_glyphs
    :serif => serif_glyphs
    :italic => italic_glyphs
  }

  glyphs.first_where(glyph => glyph.character == character) else panic("there's no such mold")
}
