import test_tabs { BrowserTab, css, wait }
import ../driving { cut_at, open_free_cut }
import ../reading { drawn_headings, drawn_lengths, drawn_tip, placed_at, points_of, range_of }
import ../rules/plane { direction }
import ../rules/samples { right_at_90 }

with test_tabs

test "a level section is drawn out to an upright line, 15 cm behind the guide's root" {
  tab = open_free_cut()
  expect drawn_lengths(tab) == right_at_90
  expect points_of(tab, ".cutting-line").all(at => at.x.is_near(241.9, 0.1))
  for strand in 0..7 { expect drawn_tip(tab, strand).x.is_near(241.9, 0.6) }
}

test "the sliders move the line" {
  tab = open_free_cut()
  tab.type("Cutting line", "-30")
  tab.type("Guide length", "12")
  expect tab.texts(css(".slider b")) == ["90°", "30°, crown shorter", "12 cm"]
  expect drawn_lengths(tab) == [110, 103, 107, 120, 138, 162, 189]
}

test "dragging lifts the hair toward the pointer, and stops at straight up" {
  tab = open_free_cut()
  tab.point_at(css(".stage"), 192.0, 94.0)
  expect tab.value("Lift") == "90"
  tab.pointer_down()
  expect tab.value("Lift") == "45"
  tab.point_at(css(".stage"), -50.0, -200.0)
  tab.pointer_up()
  tab.point_at(css(".stage"), 192.0, 94.0)
  expect tab.value("Lift") == "180" and tab.texts(css(".reading")) == ["180°"]
}

fn listed(tab: BrowserTab) -> List<Text> { tab.texts(css(".lengths b")) }

test "each lock keeps its drawn length all the way down, and lands where the preview said" {
  tab = open_free_cut()
  tab.set_frame_rate(10)
  promised = points_of(tab, ".preview .hem")
  tab.click("Cut and drop")
  var crown_heights = Set<Text>()
  for _ in 0..11 {
    wait(200ms)
    expect drawn_lengths(tab) == right_at_90
    crown_heights.add(drawn_tip(tab, 0).y.to_fixed(0))
  }

  expect crown_heights.size > 3
  expect List.filled_by(7, strand => drawn_tip(tab, strand)) == promised
  expect drawn_tip(tab, 6).y == 73.0 + 174.0
}

test "a second cut only takes more off, and Undo takes back one cut at a time" {
  tab = open_free_cut()
  uncut = listed(tab)
  expect uncut[6] == "19.7 cm" and tab.is_disabled("Undo") and tab.is_disabled("Fresh hair")
  tab.click("Cut and drop")
  once = listed(tab)
  expect once == ["18.5 cm", "16.5 cm", "15.4 cm", "15.0 cm", "15.2 cm", "15.9 cm", "17.4 cm"]

  tab.type("Cutting line", "-30")
  tab.click("Cut and drop")
  expect listed(tab)
    == ["14.0 cm", "13.3 cm", "13.7 cm", "15.0 cm", "15.2 cm", "15.9 cm", "17.4 cm"]
  tab.click("Undo")
  expect listed(tab) == once
  tab.click("Fresh hair")
  expect listed(tab) == uncut
}

test "a line that no strand reaches has nothing to cut" {
  tab = open_free_cut()
  tab.click("Cut and drop")
  tab.type("Guide length", "20")
  expect tab.is_disabled("Cut and drop")
  expect tab.is_visible("No strand reaches past this line, so there's nothing to cut.")
  expect drawn_lengths(tab) == right_at_90
}

test "another head starts with fresh hair, but the same head keeps its cut" {
  tab = open_free_cut()
  tab.click("Cut and drop")
  tab.click("Average")
  expect listed(tab)[0] == "18.5 cm"
  tab.click("Round")
  expect listed(tab)[0] == "41.3 cm" and drawn_lengths(tab)[0] == 206
}

test "the protractor's reading sits at the lift, and the bars are to scale" {
  tab = open_free_cut()
  tab.type("Lift", "30")
  expect tab.attribute(css(".reading"), "transform") == "translate(118.00,204.38) rotate(0.0)"
  tab.click("Cut and drop")

  // The guide is 15 cm, of the 45 cm that a full bar stands for.
  expect (tab.attribute(css(".lengths .strand-3 .bar"), "style") else "").contains("33%")
}

test "the sliders reach every cut" {
  tab = open_free_cut()
  ranges = ["Lift", "Cutting line", "Guide length"].map(label => range_of(tab, label))
  expect ranges == [["0", "180", "5"], ["-30", "30", "5"], ["12", "20", "1"]]
}

test "a second cut never draws a strand longer than the first one left it" {
  tab = open_free_cut()
  tab.set_frame_rate(4)
  tab.click("Cut and drop")
  tab.type("Cutting line", "-30")
  tab.click("Cut and drop")
  for _ in 0..5 {
    expect drawn_lengths(tab) == [140, 133, 137, 150, 152, 159, 174]
    wait(500ms)
  }
}

test "switching the hold cuts nothing, and cuts of both holds build on each other and are undone" {
  tab = open_free_cut()
  cut_at(tab, 0)
  one_length: List<Text> = [
    "26.0 cm", "21.9 cm", "18.3 cm", "15.0 cm", "12.0 cm", "9.2 cm", "6.9 cm",
  ]
  expect listed(tab) == one_length

  tab.type("Cutting line", "20")
  tab.click("Traveling")
  expect tab.texts(css(".slider b")) == ["45°", "Square, locked", "15 cm"]
  expect tab.is_disabled("Cutting line") and tab.value("Cutting line") == "0"
  expect range_of(tab, "Lift") == ["45", "135", "5"] and listed(tab) == one_length
  expect tab.texts(css("[aria-pressed=true]")) == ["Traveling", "Average"]

  tab.type("Lift", "90")
  tab.type("Guide length", "20")
  tab.click("Cut and drop")
  expect listed(tab) == ["20.0 cm", "20.0 cm", "18.3 cm", "15.0 cm", "12.0 cm", "9.2 cm", "6.9 cm"]
  tab.click("Undo")
  expect listed(tab) == one_length
}

test "switching back to Parallel keeps the lift, and unlocks the line" {
  tab = open_free_cut()
  tab.type("Lift", "180")
  tab.click("Traveling")
  tab.click("Parallel")
  expect tab.texts(css(".slider b")) == ["135°", "Square", "15 cm"]
  expect not tab.is_disabled("Cutting line") and range_of(tab, "Lift") == ["0", "180", "5"]
  expect tab.is_disabled("Undo")
}

// On the round head, the lines between the roots run at 51°, 35°, 18°, -8°, -28° and -44°, and the
// scalp at the guide's root at 7°.
test "traveling strands fan out from the scalp, and the protractor reads from it" {
  tab = open_free_cut()
  tab.click("Round")
  tab.click("Traveling")
  expect drawn_headings(tab) == [141, 125, 108, 97, 82, 62, 46] and drawn_lengths(tab) == [150; 7]
  expect tab.texts(css(".reading")) == ["90°"]
  expect (placed_at(tab, ".reading") - direction(96.6) * 236.0).length() < 0.5
  tab.type("Lift", "45")
  expect drawn_headings(tab) == [96, 80, 63, 52, 37, 17, 1]
}

test "dragging a traveling guide aims it from the scalp, and stops at 45° and 135°" {
  tab = open_free_cut()
  tab.click("Round")
  tab.click("Traveling")
  tab.point_at(css(".stage"), 313.0, -6.0)
  tab.pointer_down()
  expect tab.value("Lift") == "85"
  tab.point_at(css(".stage"), 113.0, 250.0)
  expect tab.value("Lift") == "45"
  tab.point_at(css(".stage"), -50.0, -200.0)
  expect tab.value("Lift") == "135"
}

test "the scissors visit a traveling guide's strands in cutting order, and none changes length" {
  tab = open_free_cut()
  tab.set_frame_rate(20)
  tab.click("Traveling")
  tab.type("Lift", "45")
  promised = points_of(tab, ".preview .hem")
  tab.click("Cut and drop")
  var visited = List<Int>()
  for _ in 0..32 {
    expect drawn_lengths(tab) == [213, 192, 171, 150, 129, 109, 90]
    if tab.count(css(".scissors")) == 1 {
      distances =
        List.filled_by(7, strand => (drawn_tip(tab, strand) - placed_at(tab, ".scissors")).length())
      nearest = distances.find_where(distance => distance < 15.1)
        else panic("the scissors are at no strand")
      if visited.last() != nearest { visited.push(nearest) }
    }

    wait(100ms)
  }

  expect visited == [3, 2, 1, 0, 4, 5, 6]
  expect List.filled_by(7, strand => drawn_tip(tab, strand)) == promised
}

test "Lift it again holds the cut hair as it was held, with nothing more to cut" {
  tab = open_free_cut()
  tab.click("Cut and drop")
  expect tab.count(css(".legend")) == 0
  tab.click("Lift it again")
  expect tab.name_of(css(".stage")) == "The section, held parallel at 90°"
  expect drawn_headings(tab) == [90; 7] and drawn_lengths(tab) == right_at_90
  expect listed(tab)
    == ["18.5 cm", "16.5 cm", "15.4 cm", "15.0 cm", "15.2 cm", "15.9 cm", "17.4 cm"]
  expect tab.texts(css(".legend span")) == ["Where it would fall", "A mark every 5 cm"]
  expect tab.is_disabled("Cut and drop") and tab.is_enabled("Ask for this shape")
}
