// Thin gray lines lie on a table whose own gray turns with the filters.
import test_tabs { wait }
import ./looking { open_unloaded, photograph }

with test_tabs

test "an unloaded word can be found when the table is as gray as its hairline was" {
  tab = open_unloaded("I")
  tab.type("Turn front", "66")
  wait(100ms)

  // This line passes between the studs, and stays inside the jaws.
  image = photograph(tab)
  row = List.filled_by(90, i => Int(image.at(image.width / 2 - 45 + i, image.height / 2).green))
  expect row.any(level => (level - row[0]).abs() > 25)
}
