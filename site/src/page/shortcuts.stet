// The keys that work anywhere on the page.

// A Greek or Cyrillic layout has no F or Z, so there it's the key that's in the letter's place.
fn is_letter_key(event: KeyEvent, capital: Str) -> Bool {
  is_in_place = event.code == "Key{capital}" and event.key.bytes.any(byte => byte >= 128)
  event.key.upper_ascii() == capital or is_in_place
}

pub fn is_freeze_key(event: KeyEvent) -> Bool {
  is_plain = not (event.in_text_field or event.ctrl or event.meta or event.alt or event.repeat)
  is_plain and is_letter_key(event, "F")
}

// Ctrl and Alt together are AltGr, with which Z types a Polish ż.
pub fn is_undo_key(event: KeyEvent) -> Bool {
  (event.ctrl or event.meta) and not event.alt and is_letter_key(event, "Z")
}
