// What a load may and may not do to a word that nobody has touched.
import ../lettering/typeface { Typeface }
import ./watching { Watch }

test "an everyday word stands in the vise, with every letter colored" {
  set_time_limit(120s)
  var watch = Watch(each("Happy", "love", "Maya", "Thank you", "Привет"))
  expect watch.hold(55, 3s) == [] and watch.duller_than(0.25) == []
  expect watch.hold(55, 17s) == [] and watch.duller_than(0.25) == []
}

test "a full squeeze leaves dots and accents as they were typed" {
  set_time_limit(120s)
  (text, face) = each(("José", Typeface.sans), ("Lily", :sans), ("Lettering", :italic))
  var watch = Watch(text, face)
  expect watch.hold(100, 5s) == [] and watch.duller_than(0.25) == []
}
