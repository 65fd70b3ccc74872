import test_tabs { BrowserTab, css, open_tab }
import ../reading { drawn_lengths, drawn_tip, points_of }

with test_tabs

fn open_studio() -> BrowserTab { open_tab("/") }

test "a level section is drawn out to an upright line, 15 cm behind the guide's root" {
  tab = open_studio()
  expect drawn_lengths(tab) == [185, 165, 154, 150, 152, 159, 174]
  expect points_of(tab, ".cutting-line").all(at => at.x.is_near(241.9, 0.1))
  for strand in 0..7 { expect drawn_tip(tab, strand).x.is_near(241.9, 0.6) }
}

test "the sliders move the line" {
  tab = open_studio()
  tab.type("Cutting line", "-30")
  tab.type("Guide length", "12")
  expect tab.texts(css(".slider b")) == ["90°", "30°, crown shorter", "12 cm"]
  expect drawn_lengths(tab) == [110, 103, 107, 120, 138, 162, 189]
}

test "dragging lifts the hair toward the pointer, and stops at straight up" {
  tab = open_studio()
  tab.point_at(css(".stage"), 192.0, 94.0)
  expect tab.value("Lift") == "90"
  tab.pointer_down()
  expect tab.value("Lift") == "45"
  tab.point_at(css(".stage"), -50.0, -200.0)
  tab.pointer_up()
  tab.point_at(css(".stage"), 192.0, 94.0)
  expect tab.value("Lift") == "180" and tab.texts(css(".reading")) == ["180°"]
}
