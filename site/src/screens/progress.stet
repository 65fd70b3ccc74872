// What the drill has learned about the apprentice.
import widgets/dialog
import ../picture/fan { Fan }
import ../picture/stage { Stage }
import ../rules/cut { Hold }
import ../rules/diagnosis { Factor }
import ../rules/record { Band, Grade, Record, Standing, bands_of, tries_judged }
import ../saved
import ./draft
import ./history { History }
import ./words

live learned = saved.current.record

action start_over() {
  skip if running

  detail = "The drill will forget every exercise that you've done in this browser."
  if await dialog.confirm(
    "Start over?",
    detail: detail,
    accept: "Forget them",
    is_destructive: true,
  ) {
    saved.start_over()
    draft.clear()
  }
}

pub view Progress() {
  <div class="bench">
    <div class="brief">
      <p class="eyebrow">"{@learned.passed} of {@learned.answered} passed"</p>
      <h2>{summary(@learned)}</h2>
      <p>
        "Each angle is judged by its last {tries_judged} tries, "
        "and those that you misjudge come up most often."
      </p>
    </div>
    <figure class="easel">
      <Stage
        label="The five parallel angles and the three traveling ones, colored by how well you judge each"
        head={:average}
      >
        <Fan record={@learned}/>
      </Stage>
    </figure>
    <div class="desk">
      for hold in Hold.all {
        <section class="hold-angles">
          <h3>{words.hold_name(hold)}</h3>
          <ul class="list angles" aria-label="{words.hold_name(hold)} angles">
            for band in bands_of(hold).reversed() {
              <Angle band={band} standing={@learned.standing(band)}/>
            }
          </ul>
        </section>
      }
      <dl class="facts">
        for factor in Factor.all {
          <div>
            <dt>"Misread {words.factor_name(factor)}"</dt><dd>{@learned.misses_on(factor)}</dd>
          </div>
        }
      </dl>
      <div class="row">
        <button disabled={@learned.answered == 0} on.click={start_over()}>"Start over"</button>
      </div>
    </div>
  </div>
  if @learned.answered > 0 { <History record={@learned}/> }
  <dialog.ConfirmDialog/>
}

fn summary(record: Record) -> Text {
  if record.answered == 0 { return "Nothing learned yet" }
  grades = Band.all.map(band => (band, record.standing(band).grade()))
  misjudged = grades.filter(it => it.1 == :misjudged).map(it => words.angle_name(it.0))
  if misjudged.size > 2 { return "{misjudged.size} angles to work on" }
  if not misjudged.is_empty() { return "Work on {misjudged.join(" and ")}" }
  if grades.all(it => it.1 == :steady) { "Every angle is steady" } else { "No weak angle so far" }
}

view Angle(band: Band, standing: Standing) {
  <li class={standing.grade().name}>
    <div>
      "{band.middle}° · {words.band_name(band)}"
      <small>{habit(band, standing)}</small>
    </div>
    <span class="grade">{grade_name(standing.grade())}</span>
  </li>
}

table grade_name(grade: Grade) -> Str {
  :untried   => "Untried"
  :misjudged => "Misjudged"
  :settling  => "Settling"
  :steady    => "Steady"
}

fn habit(band: Band, standing: Standing) -> Text {
  if standing.tries == 0 { return "Lifts from {band.lowest}° to {band.highest}°." }
  score = "{standing.tries - standing.misses} of {standing.tries} passed."
  lean = standing.lean else return score
  if lean.abs() < 10 { return "{score} Your misses lean neither way." }
  "{score} You picture the fall of a lift {lean.abs()}° {if lean < 0 { "lower" } else { "higher" }}."
}

// The angles at a glance, for the top of the page.
pub view AngleStrip() {
  <div class="angle-strip" role="group" aria-label="Your angles">
    for hold in Hold.all {
      <span id="strip-{hold.name}">{words.hold_name(hold)}</span>
      <ul class={hold.name} aria-labelledby="strip-{hold.name}">
        for band in bands_of(hold) {
          grade = @learned.standing(band).grade()
          <li class={grade.name}>
            "{band.middle}°"<span class="sr-only">" {grade_name(grade)}"</span>
          </li>
        }
      </ul>
    }
  </div>
}
