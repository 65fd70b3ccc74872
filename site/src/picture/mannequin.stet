// A salon's practice head on its stand, with the rest of its hair pinned up out of the way.
import ../rules/head { Head, half_height }
import ../rules/plane { Point, direction, point }
import ./svg

// The back of the skull is drawn from the rules' own curve, from the nape up to the top.
fn skull(head: Head) -> Text {
  heights = List.filled_by(48, i => 88.0 - 190.0 * (F64(i) / 47.0 * 90.0).to_radians().sin())
  svg.points(heights.map(y => head.scalp_at(y)))
}

const face = "C-52-102-84-78-90-32 C-92-20-92-12-89-3 C-89 8-100 24-106 35 C-110 43-102 47-95 49"
  + " C-94 54-96 58-98 62 C-98 65-95 67-92 68 C-95 70-97 73-95 77 C-93 81-88 82-88 88"
  + " C-89 96-91 104-85 111 C-78 120-56 117-38 113 C-27 130-26 165-42 204"

const hairline = "C-54-105-82-84-88-52 C-72-58-60-48-52-32 C-46-20-32-14-24 16"
  + " C-18 0-8-10 6-6 C22 0 18 30 20 46 C22 66 28 84 38 98"

// Whether a point is on the skull or the neck, in front of them, or in an oval that just holds the
// bun and its pin.
pub fn covers(head: Head, at: Point) -> Bool {
  from_bun = at - point(-16.0, -117.0)
  (at.y.abs() < half_height and at.x < head.scalp_at(at.y).x)
    or (at.y > 0.0 and at.x < 53.0)
    or point(from_bun.dot(direction(113.0)) / 53.0, from_bun.dot(direction(23.0)) / 28.0).length()
      < 1.0
}

pub view Mannequin(head: Head) {
  live back = skull(head)

  <g class="mannequin">
    <path class="stand" d="M-8 205 H18 L13 272 H-3 Z"/>
    <path class="stand" d="M-52 288 C-48 272-20 268 5 268 C30 268 58 272 62 288 Z"/>
    <path class="skin" d="M52 204 C40 170 35 125 38 98 L{@back} {face} Q5 218 52 204 Z"/>
    <path class="shade" d="M-38 113 C-16 106-2 88 2 58 C4 100-10 124-30 138 Q-32 124-38 113 Z"/>
    <Bun/>
    <path class="pinned" d="M38 98 L{@back} {hairline} Z"/>
    <path
      class="combing"
      d="M-78-62 Q-62-92-30-99 M-58-48 Q-48-80-24-97 M-38-30 Q-34-68-18-96 M-12-18 Q-10-60-13-96"
    />
    <path class="combing" d="M16-12 Q12-62-7-96 M34 48 Q46-46-1-96 M50 40 Q66-54 8-96"/>
    <Features/>
  </g>
}

view Bun() {
  <g transform="translate(-16 -117) rotate(-8)">
    <path class="pin" d="M-46 8 L42-16"/>
    <ellipse class="pinned" rx="30" ry="23"/>
    <path class="combing" d="M-22 10 C-24-18 18-24 22 4 M-12 13 C-14-8 10-13 12 7"/>
  </g>
}

view Features() {
  <circle class="blush" cx="-58" cy="44" r="17"/>
  <path
    class="lips"
    d="M-98 62 C-92 61-86 66-80 68 C-85 73-90 78-95 77 Q-97 72-92 68 Q-98 66-98 62"
  />
  <path class="feature" d="M-85-15 Q-72-23-56-15"/>
  <path class="feature" d="M-80 5 Q-71 13-59 5 M-78 8 l-4 5 M-73 10 l-3 6 M-67 9 l-1 6"/>
  <path class="skin" d="M-14 12 C-12-6 14-6 14 15 C14 30 6 36 2 46 C-2 54-12 50-12 42"/>
  <path class="crease" d="M-6 14 C-2 3 8 7 7 17 C6 25 0 27-1 34 M-97 43 Q-91 39-87 44"/>
}
