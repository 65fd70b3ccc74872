// A sketch in progress, over the lanes that the strands fall along.
import ../rules/head { strand_count }
import ../rules/path { gravity }
import ../rules/sketch { Sketch }
import ./outline { Outline }
import ./svg

pub view Pad(sketch: Sketch) {
  live head = sketch.head
  live longest = sketch.longest

  <g class="pad">
    for strand in 0..strand_count {
      lane = svg.points(path.lay(@head, strand, @longest[strand], gravity).points())
      <polyline class="lane" points={lane}/>
      <polyline class="ruler" points={lane}/>
    }
  </g>
  <Outline kind="sketch" head={@head} ends={sketch.ends}/>
  <polyline class="trace" points={svg.points(sketch.trace())}/>
}
