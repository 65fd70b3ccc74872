// An exercise that has been answered: the cut plays out, and then it can be lifted again to see
// why.
import ../picture/aiming { AimingStage }
import ../picture/fall { Fall }
import ../picture/gaps { Gaps }
import ../picture/hold { Dial }
import ../picture/locks { Locks }
import ../picture/scissors { CuttingLine }
import ../rules/cut { Hold, Lift, degree_step }
import ../rules/diagnosis { Factor }
import ../rules/hair
import ../rules/path { gravity }
import ../rules/record { Attempt }
import ./brief { Facts }
import ./controls { Slider }
import ./legend { Legend }
import ./words

// In a pair, `changed` is its factor. `children` are the button that moves on, and `note` goes at
// the bottom of the desk.
pub view Review(attempt: Attempt, changed: Factor? = none, children: view(), note: view()) {
  var lifted_to: Lift? = none
  var replays = 0

  <figure class="easel">
    <Picture key={@replays} attempt={attempt} lifted_to={@lifted_to} on.lift={@lifted_to = value}/>
    <Legend dots={words.dots_name(attempt.exercise.task)}/>
  </figure>
  <div class="desk">
    <Facts
      exercise={attempt.exercise}
      held_at={attempt.exercise.cut_made(attempt.answer).lift}
      changed={changed}
    />
    <div class="row">
      children()
      <button
        class="ghost"
        on.click={
          @lifted_to = none
          @replays += 1
        }
      >
        "Replay"
      </button>
    </div>
    <Offsets attempt={attempt}/>
    <LiftAgain
      hold={attempt.exercise.cut.hold}
      lifted_to={@lifted_to}
      on.lift={@lifted_to = value}
    />
    note()
  </div>
}

// Dropped hair is at 0° when it's parallel, but at none of a traveling guide's lifts. So there the
// slider has one more stop, below them, which lets the hair hang.
view LiftAgain(hold: Hold, lifted_to: Lift?, on.lift: Lift) {
  live lowest = if hold == :traveling { hold.lowest - degree_step } else { hold.lowest }
  live lift = lifted_to else @lowest

  <Slider
    label="Lift the cut hair again"
    reading={if hold.allows(@lift) { "{@lift}°" } else { "Dropped" }}
    position={@lift}
    low={@lowest}
    high={hold.highest}
    step={degree_step}
    on.slide={on.lift(Lift.of(value) else return)}
  />
}

view Picture(attempt: Attempt, lifted_to: Lift?, on.lift: Lift) {
  live exercise = attempt.exercise
  live cut = @exercise.cut_made(attempt.answer)
  live outcome = @exercise.outcome(attempt.answer)
  live expected = @exercise.expected(attempt.answer)
  live tolerance = @exercise.task.tolerance

  <AimingStage
    label="The hair as it was cut, with dots where you expected it to end"
    head={@exercise.head}
    hold={@cut.hold}
    on.aim={on.lift(value)}
  >
    if lifted_to is some(lift) {
      is_held = @cut.hold.allows(lift)
      pull = if is_held { @cut.hold.pull(lift) } else { gravity }
      <Locks hair={@outcome} pull={pull}/>
      if lift == @cut.lift { <CuttingLine head={@exercise.head} cut={@cut}/> }
      <Gaps hair={@outcome} expected={@expected} tolerance={@tolerance} pull={pull}/>
      if is_held {
        <Dial head={@exercise.head} hold={@cut.hold} lift={lift}/>
      }
    } else {
      <Fall before={hair.uncut(@exercise.head)} cut={@cut}>
        <Gaps hair={@outcome} expected={@expected} tolerance={@tolerance} pull={gravity}/>
      </Fall>
    }
  </AimingStage>
}

// How many millimeters a bar can show, either way.
const scale = 80

// How far the apprentice's work is from the target, strand by strand.
view Offsets(attempt: Attempt) {
  live offsets = attempt.exercise.offsets(attempt.answer)
  live tolerance = attempt.exercise.task.tolerance
  live subject = if attempt.answer is :sketched(_) { "Your sketch" } else { "Your cut" }

  <section class="offsets">
    <h3>"{@subject}, by strand" <small>"Within {words.centimeters(@tolerance)} passes"</small></h3>
    <ul class="lengths">
      for strand, offset in @offsets key strand {
        <li class.out={offset.abs() > @tolerance}>
          <span>{words.strand_name(strand)}</span>
          <svg viewBox="{-scale} 0 {2 * scale} 10" preserveAspectRatio="none" aria-hidden="true">
            <rect class="allowed" x={-@tolerance} width={2 * @tolerance} height="10"/>
            <rect
              class="offset"
              x={min(offset, 0)}
              y="2.5"
              width={max(offset.abs(), 1)}
              height="5"
            />
          </svg>
          <b>{words.offset_text(offset)}</b>
        </li>
      }
    </ul>
  </section>
}
