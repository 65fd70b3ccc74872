// A small picture of a finished cut, like one that a client brings in.
import ../rules/hair { Hair }
import ../rules/path { gravity }
import ./locks { Locks }
import ./mannequin { Mannequin }

pub view Photo(hair: Hair, caption: Str) {
  <figure class="photo">
    <svg viewBox="-130 -160 340 448" aria-hidden="true">
      <Mannequin head={hair.head}/>
      <Locks hair={hair} pull={gravity}/>
    </svg>
    <figcaption>{caption}</figcaption>
  </figure>
}
