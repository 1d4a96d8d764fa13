// The characters that there are molds for.

pub fn can_cast(character: Char) -> Bool {
  match character {
    ' '..='~' | '¡' | '¿' | '£' | '€' | '‘' | '’' | '“' | '”' => true
    'À'..='ž' | 'Ș'..='ț' => true
    'Ά' | 'Έ'..='Ί' | 'Ό' | 'Ύ'..='Ρ' | 'Σ'..='ώ' => true
    'Ѐ'..='џ' | 'Ґ' | 'ґ' => true
    else => false
  }
}

// The euro sign has the highest code of them all.
pub const characters: List<Char> = List.filled_by(Int('€') + 1, code => Char(code)).filter(can_cast)
