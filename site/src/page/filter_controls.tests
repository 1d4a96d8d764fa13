import test_tabs { css, open_tab, wait }
import ./canvas_helpers { color_at, scan }
import ./setup_helpers { open_unloaded }

with test_tabs

test "the table brightens as the front filter turns, even once the rubber has settled" {
  tab = open_unloaded("I")
  wait(2s)
  for (twist, level) in [("0", 255), ("60", 137), ("90", 0)] {
    tab.type("Turn front", twist)
    wait(100ms)
    expect color_at(tab, 0.1, 0.1).g == level and color_at(tab, 0.5, 0.5) == color_at(tab, 0.1, 0.1)
    expect tab.attribute(css(".filters > svg path"), "fill") == "rgb({level} {level} {level})"
  }
}

test "the sliders, the buttons and the drawing agree" {
  tab = open_unloaded("I")
  tab.type("Turn both", "120")
  expect tab.texts(css(".filters .reading")) == ["120°", "90°"]
  expect tab.name_of(css(".filters > svg")) == "Filters at 120° and 30°"
  expect tab.texts(css(".filters [aria-pressed=true]")) == ["Crossed"]
  tab.click("Parallel")
  expect tab.name_of(css(".filters > svg")) == "Filters at 120° and 120°"
  expect tab.texts(css(".filters [aria-pressed=true]")) == ["Parallel"]
}

test "spinning moves the dark bands, until a hand stops it" {
  tab = open_tab("/")
  tab.type("Your word", "O")
  wait(5s)
  before = scan(tab)
  tab.click("Spin")
  wait(1s)
  expect scan(tab) != before and color_at(tab, 0.1, 0.1).g == 0
  tab.type("Turn both", "45")
  wait(200ms)
  expect tab.value("Turn both") == "45"
}

test "Spin goes on while the front filter is turned, and keeps the angle that's set" {
  tab = open_unloaded("I")
  tab.click("Spin")
  tab.click("Parallel")
  tab.type("Turn front", "30")
  for _ in 0..3 {
    before = tab.value("Turn both")
    wait(300ms)
    expect tab.value("Turn both") != before and tab.value("Turn front") == "30"
    expect tab.attribute("Spin", "aria-pressed") == "true"
  }
}
