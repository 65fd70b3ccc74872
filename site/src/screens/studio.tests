import test_tabs { BrowserTab, css, open_tab, wait }
import ../reading { drawn_lengths, drawn_tip, points_of, range_of }

with test_tabs

fn open_studio() -> BrowserTab {
  tab = open_tab("/")
  tab.click("Free cut")
  tab
}

test "a level section is drawn out to an upright line, 15 cm behind the guide's root" {
  tab = open_studio()
  expect drawn_lengths(tab) == [185, 165, 154, 150, 152, 159, 174]
  expect points_of(tab, ".cutting-line").all(at => at.x.is_near(241.9, 0.1))
  for strand in 0..7 { expect drawn_tip(tab, strand).x.is_near(241.9, 0.6) }
}

test "the sliders move the line" {
  tab = open_studio()
  tab.type("Cutting line", "-30")
  tab.type("Guide length", "12")
  expect tab.texts(css(".slider b")) == ["90°", "30°, crown shorter", "12 cm"]
  expect drawn_lengths(tab) == [110, 103, 107, 120, 138, 162, 189]
}

test "dragging lifts the hair toward the pointer, and stops at straight up" {
  tab = open_studio()
  tab.point_at(css(".stage"), 192.0, 94.0)
  expect tab.value("Lift") == "90"
  tab.pointer_down()
  expect tab.value("Lift") == "45"
  tab.point_at(css(".stage"), -50.0, -200.0)
  tab.pointer_up()
  tab.point_at(css(".stage"), 192.0, 94.0)
  expect tab.value("Lift") == "180" and tab.texts(css(".reading")) == ["180°"]
}

fn listed(tab: BrowserTab) -> List<Text> { tab.texts(css(".lengths b")) }

test "each lock keeps its drawn length all the way down, and lands where the preview said" {
  tab = open_studio()
  tab.set_frame_rate(10)
  promised = points_of(tab, ".preview .hem")
  tab.click("Cut and drop")
  var crown_heights = Set<Text>()
  for _ in 0..11 {
    wait(200ms)
    expect drawn_lengths(tab) == [185, 165, 154, 150, 152, 159, 174]
    crown_heights.add(drawn_tip(tab, 0).y.to_fixed(0))
  }

  expect crown_heights.size > 3
  expect List.filled_by(7, strand => drawn_tip(tab, strand)) == promised
  expect drawn_tip(tab, 6).y == 73.0 + 174.0
}

test "a second cut only takes more off, and Undo takes back one cut at a time" {
  tab = open_studio()
  uncut = listed(tab)
  expect uncut[6] == "19.7 cm" and tab.is_disabled("Undo") and tab.is_disabled("Fresh hair")
  tab.click("Cut and drop")
  once = listed(tab)
  expect once == ["18.5 cm", "16.5 cm", "15.4 cm", "15.0 cm", "15.2 cm", "15.9 cm", "17.4 cm"]

  tab.type("Cutting line", "-30")
  tab.click("Cut and drop")
  expect listed(tab)
    == ["14.0 cm", "13.3 cm", "13.7 cm", "15.0 cm", "15.2 cm", "15.9 cm", "17.4 cm"]
  tab.click("Undo")
  expect listed(tab) == once
  tab.click("Fresh hair")
  expect listed(tab) == uncut
}

test "a line that no strand reaches has nothing to cut" {
  tab = open_studio()
  tab.click("Cut and drop")
  tab.type("Guide length", "20")
  expect tab.is_disabled("Cut and drop")
  expect tab.is_visible("No strand reaches past this line, so there's nothing to cut.")
  expect drawn_lengths(tab) == [185, 165, 154, 150, 152, 159, 174]
}

test "another head starts with fresh hair, but the same head keeps its cut" {
  tab = open_studio()
  tab.click("Cut and drop")
  tab.click("Average")
  expect listed(tab)[0] == "18.5 cm"
  tab.click("Round")
  expect listed(tab)[0] == "41.3 cm" and drawn_lengths(tab)[0] == 206
}

test "the protractor's reading sits at the lift, and the bars are to scale" {
  tab = open_studio()
  tab.type("Lift", "30")
  expect tab.attribute(css(".reading"), "transform") == "translate(118.00,204.38) rotate(0.0)"
  tab.click("Cut and drop")

  // The guide is 15 cm, of the 45 cm that a full bar stands for.
  expect (tab.attribute(css(".lengths .strand-3 .bar"), "style") else "").contains("33%")
}

test "the sliders reach every cut" {
  tab = open_studio()
  ranges = ["Lift", "Cutting line", "Guide length"].map(label => range_of(tab, label))
  expect ranges == [["0", "180", "5"], ["-30", "30", "5"], ["12", "20", "1"]]
}

test "a second cut never draws a strand longer than the first one left it" {
  tab = open_studio()
  tab.set_frame_rate(4)
  tab.click("Cut and drop")
  tab.type("Cutting line", "-30")
  tab.click("Cut and drop")
  for _ in 0..5 {
    expect drawn_lengths(tab) == [140, 133, 137, 150, 152, 159, 174]
    wait(500ms)
  }
}
