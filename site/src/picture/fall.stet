// Plays a cut once: the scissors close, the offcuts drop, and the section swings down.
import ../rules/cut { Cut }
import ../rules/hair { Hair }
import ../rules/path { gravity }
import ./locks { Locks, Offcut }
import ./scissors { CuttingLine }
import ./timeline { total_seconds }

// `children` are drawn once the hair has come to rest.
pub view Fall(before: Hair, cut: Cut, children: view()) {
  var seconds = if Window.matches_media("(prefers-reduced-motion: reduce)") {
    total_seconds(cut.hold)
  } else {
    0.0
  }

  live after = before.trimmed(cut)
  live visits = scissors.visits(before.head, cut)

  task play {
    started = await Window.next_frame()
    while @seconds < total_seconds(cut.hold) {
      now = await Window.next_frame()
      @seconds = (now - started) / 1000.0
    }
  }

  if @seconds >= total_seconds(cut.hold) {
    <Locks hair={@after} pull={gravity}/>
    <g class="settled">children()</g>
    return
  }

  for turn, strand in @visits key strand {
    falling = timeline.falling_for(cut.hold, turn, @seconds)
    <g transform="translate(0 {450.0 * falling * falling})" opacity={max(0.0, 1.0 - falling)}>
      <Offcut before={before} after={@after} strand={strand} pull={cut.pull()}/>
    </g>
  }
  <Locks hair={@after} pull={timeline.pull(cut, @seconds)}/>
  if timeline.is_held(cut.hold, @seconds) {
    <CuttingLine head={before.head} cut={cut} closed={timeline.snipped(cut.hold, @seconds)}/>
  }
}
