// What a load may and may not do to a word that nobody has touched.
import random
import ../lettering/alphabet
import ../lettering/typeface { Typeface }
import ../lettering/word { longest_word }
import ../lettering/word_helpers { padded_at_random }
import ./legibility_helpers { Watch, gap_between }
import ./rig { Percent, Rig }
import ./tangle_helpers { deepest_overlap }

test "an everyday word stands in the vise, with every letter colored" {
  set_time_limit(120s)
  var watch = Watch(each("Happy", "love", "Maya", "Thank you", "Привет"))
  expect watch.hold(55, 3s) == [] and watch.duller_than(0.25) == []
  expect watch.hold(55, 17s) == [] and watch.duller_than(0.25) == []
  expect watch.loose_letters() == []
}

test "a full squeeze leaves dots and accents as they were typed" {
  set_time_limit(120s)
  (text, face) = each(("José", Typeface.sans), ("Lily", :sans), ("Lettering", :italic))
  var watch = Watch(text, face)
  expect watch.hold(100, 5s) == [] and watch.duller_than(0.25) == []
}

test "a full squeeze never joins an i to its dot" {
  var watch = Watch("ii", each(Typeface.all))
  expect watch.hold(100, 1s) == []
  pieces = watch.bench.body.mesh.pieces()
  expect gap_between(pieces[0], pieces[1], watch.bench.body) > 0.015
}

test "a space stays open between the stiffest letters" {
  var watch = Watch("III III")
  expect watch.hold(100, 1s) == []
}

test "a space stays open after a letter that overhangs it" {
  var watch = Watch("ëT vwŢцĞjĴ")
  expect watch.hold(each(55, 100), 1s) == []
}

test "taking a full load off gives the word back" {
  set_time_limit(120s)
  (text, face, rig) = each(
    ("Typography", Typeface.sans, Rig.pins),
    ("Lettering", :italic, :threads),
    ("Lettering", :italic, :vise),
  )

  var watch = Watch(text, face, rig)
  seen = watch.hold(55, 5s) + watch.hold(100, 4s) + watch.hold(0, 10s)
  expect watch.is_dark_and_home() and seen == []
}

test "serifs that a lean has snagged come free once it's off" {
  set_time_limit(120s)
  (text, face) = each(("Wyvern", Typeface.italic), ("Typography", :italic), ("aljwwym", :serif))
  var watch = Watch(text, face, :pins)
  expect watch.hold(100, 1s) == [] and watch.hold(0, 10s) == [] and watch.is_dark_and_home()
}

// Narrow letters, marks and spaces give the others the most room to move.
const awkward: List<Char> = "fijlrtILT1.,'- ".chars.list()

// Up to five characters.
fn drawn_text(seed: u32) -> Text {
  var rng = random.new(seed), text = ""
  for _ in 0..=rng.below(5) {
    choices = if rng.below(3) == 0 { awkward } else { alphabet.characters }
    text.push_char(choices[rng.below(choices.size)])
  }

  padded_at_random(text, edit rng, choices: [0, 2, 7, 7])
}

type Firm = Int where 55 <= it <= 100

test "any word reads as typed at any squeeze, and a firm one colors every letter" (
  seed: u32,
  face: Typeface,
  first: Percent,
  firm: Firm,
) {
  set_time_limit(120s)
  text = drawn_text(seed)
  var watch = Watch(text, face)
  expect (text, watch.hold(first, 500ms)) == (text, [])
  for _ in 0..2 {
    expect (text, watch.hold(firm, 1s), watch.duller_than(0.05)) == (text, [], [])
  }
}

// A load, and for how many tenths of a second it's held.
type Tenths = Int where 1 <= it <= 6
type Loads = List<(Percent, Tenths)> where it.size <= 3

test "any word reads as typed under any loads in any rig, and is dark and home once they're off" (
  seed: u32,
  face: Typeface,
  rig: Rig,
  loads: Loads,
) {
  set_time_limit(120s)
  text = drawn_text(seed)
  var watch = Watch(text, face, rig)
  for (load, tenths) in loads {
    expect (text, watch.hold(load, 100ms * tenths)) == (text, [])
  }

  expect (text, watch.hold(100, 500ms)) == (text, [])
  expect (text, watch.hold(0, 10s), watch.is_dark_and_home()) == (text, [], true)
}

// A lean pushes each letter further along a word, and these have serifs that reach over the next.
const snagging: List<Char> = "WVYAvwyvwyjfrp".chars.list()

// From six characters to the most that there's room for.
fn long_text(seed: u32) -> Text {
  var rng = random.new(seed), text = ""
  for _ in 0..6 + rng.below(longest_word - 5) {
    choices = match rng.below(4) {
      0 => awkward
      1 => alphabet.characters
      else => snagging
    }

    text.push_char(choices[rng.below(choices.size)])
  }

  text
}

test "any long word reads as typed under a firm load in any rig, and is dark and home once it's off" (
  seed: u32,
  face: Typeface,
  rig: Rig,
  first: Percent,
  firm: Firm,
) {
  set_time_limit(120s)
  text = long_text(seed)
  var watch = Watch(text, face, rig)
  expect (text, watch.hold(first, 200ms), watch.hold(firm, 1s)) == (text, [], [])
  expect (text, deepest_overlap(watch.bench.body) < 0.5) == (text, true)
  if rig == :vise { expect (text, watch.duller_than(0.05)) == (text, []) }
  expect (text, watch.hold(0, 10s), watch.is_dark_and_home()) == (text, [], true)
}
