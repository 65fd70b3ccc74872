// Reads drawings back from the page, for its tests to measure.
import test_tabs { BrowserTab, css }
import ./rules/plane { Point, point }

pub fn points_of(tab: BrowserTab, selector: Str) -> List<Point> {
  text = tab.attribute(css(selector), "points") else panic("that has no points")
  text.split(' ').list().map(pair => {
    (x, y) = pair.cut(',')
    point(x.to_float() else panic("no x"), y?.to_float() else panic("no y"))
  })
}

// The length of each lock as it's drawn, to the nearest millimeter, from the crown to the nape.
pub fn drawn_lengths(tab: BrowserTab) -> List<Int> {
  List.filled_by(7, strand => {
    points = points_of(tab, ".stage .lock.strand-{strand} .body")
    var total = 0.0
    for i in 1..points.size { total += (points[i] - points[i - 1]).length() }
    total.round().to_int_clamped()
  })
}

pub fn drawn_tip(tab: BrowserTab, strand: Int) -> Point {
  points_of(tab, ".stage .lock.strand-{strand} .body").last() else panic("the lock is empty")
}
