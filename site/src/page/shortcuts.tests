import ../lettering/alphabet

test "the F key freezes while the keyboard is set to Russian" {
  expect is_freeze_key(KeyEvent { key: "а", code: "KeyF" })
}

// A Latin layout such as Dvorak has an F of its own, and another letter in the usual place.
test "every layout has one F key, which only freezes when it's pressed by itself" {
  for character in alphabet.characters {
    (key, is_latin) = ("{character}", Int(character) < 128)
    is_f = key == "f" or key == "F"
    expect (key, is_freeze_key(KeyEvent { key, code: "KeyF" })) == (key, is_f or not is_latin)
    expect (key, is_freeze_key(KeyEvent { key, code: "KeyY" })) == (key, is_f)
    expect not is_freeze_key(KeyEvent { key, code: "KeyF", in_text_field: true })
    expect not is_freeze_key(KeyEvent { key, code: "KeyF", ctrl: true })
  }
}

test "every layout has one Z key, which undoes with Ctrl or Cmd but not with AltGr" {
  for character in alphabet.characters {
    (key, is_latin) = ("{character}", Int(character) < 128)
    is_z = key == "z" or key == "Z"
    in_place = KeyEvent { key, code: "KeyZ" }
    expect (key, is_undo_key(KeyEvent { ..in_place, ctrl: true })) == (key, is_z or not is_latin)
    expect (key, is_undo_key(KeyEvent { key, code: "KeyY", meta: true })) == (key, is_z)
    expect not is_undo_key(in_place)
    expect not is_undo_key(KeyEvent { ..in_place, ctrl: true, alt: true })
  }
}
