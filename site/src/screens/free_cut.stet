// Free cut: every control, and nothing to get right.
import icons { Icon }
import extra/undo
import ../picture/aiming { AimingStage }
import ../picture/fall { Fall }
import ../picture/hold { Dial, HeldSection }
import ../picture/outline { Outline }
import ../rules/cut { Cut, Hold }
import ../rules/free_cut { FreeCut }
import ../rules/hair { Hair }
import ../rules/head { Head }
import ../rules/path
import ./aside { Aside }
import ./controls { GuideSlider, LiftSlider, TiltSlider }
import ./double_press { ShieldedButton }
import ./legend { Legend }
import ./words

var work = FreeCut(:average)
var history = undo.History<FreeCut>.new()
var plan = Cut { lift: 90 }

// The hair as it was before the cut that's on show. It's none while the section is held.
var before_cut: Hair? = none

live section = @work.hair
live preview = @section.trimmed(@plan)

// Holds the section up, ready for this cut.
fn hold_for(next: Cut) {
  @plan = next
  @before_cut = none
}

fn make_cut() {
  @before_cut = @section
  change_to(@work.trimmed(@plan))
}

fn start_fresh(head: Head) {
  @before_cut = none
  change_to(FreeCut(head))
}

fn change_to(next: FreeCut) { @history.change(edit @work, it => it = next) }

fn step_back() {
  @before_cut = none
  @history.undo(edit @work)
}

pub view FreeCutScreen() {
  if aside.asked is some(exercise) {
    <Aside exercise={exercise}/>
    return
  }

  <div class="bench">
    <div class="brief">
      <h2>"Try any cut"</h2>
      <p>
        "Drag the hair to lift it, and the thin lines show where it would fall. "
        "Cut again to build on what's left."
      </p>
    </div>
    <figure class="easel">
      <Picture/>
      if @before_cut is none { <Legend dots="Where it would fall"/> }
    </figure>
    <div class="desk">
      <HoldPicker/>
      <LiftSlider
        hold={@plan.hold}
        lift={@plan.lift}
        on.slide={hold_for(Cut { ..@plan, lift: value })}
      />
      <TiltSlider
        tilt={@plan.tilt}
        is_locked={not @plan.hold.can_tilt}
        on.slide={hold_for(Cut { ..@plan, tilt: value })}
      />
      <GuideSlider guide_cm={@plan.guide_cm} on.slide={hold_for(Cut { ..@plan, guide_cm: value })}/>
      <HeadPicker/>
      <Buttons/>
      <AskButton/>
      <Lengths/>
    </div>
  </div>
}

view Picture() {
  live state = if @before_cut is none {
    words.holding(@plan.hold, @plan.lift)
  } else {
    "cut and dropped"
  }

  <AimingStage
    label="The section, {@state}"
    head={@section.head}
    hold={@plan.hold}
    on.aim={hold_for(Cut { ..@plan, lift: value })}
  >
    if @before_cut is some(before) {
      <Fall before={before} cut={@plan}></Fall>
    } else {
      <HeldSection hair={@section} cut={@plan}/>
      <Outline kind="preview" head={@section.head} ends={@preview.ends}/>
      <Dial head={@section.head} hold={@plan.hold} lift={@plan.lift}/>
    }
  </AimingStage>
}

view HoldPicker() {
  <div class="row spread">
    <span id="hold-picker">"Hold"</span>
    <div class="segmented" role="group" aria-labelledby="hold-picker">
      for choice in Hold.all {
        <button
          aria-pressed={choice == @plan.hold}
          on.click={if choice != @plan.hold { hold_for(@plan.with_hold(choice)) }}
        >
          {words.hold_name(choice)}
        </button>
      }
    </div>
  </div>
}

view HeadPicker() {
  <div class="row spread">
    <span id="head-picker">"Start on another head"</span>
    <div class="segmented" role="group" aria-labelledby="head-picker">
      for head in Head.all {
        <button
          aria-pressed={head == @section.head}
          on.click={if head != @section.head { start_fresh(head) }}
        >
          {words.head_name(head)}
        </button>
      }
    </div>
  </div>
}

view Buttons() {
  live would_miss = @before_cut is none and @preview == @section

  <div class="row">
    <button
      class="primary"
      disabled={@would_miss}
      on.click={if @before_cut is none { make_cut() } else { hold_for(@plan) }}
    >
      if @before_cut is none {
        <Icon name={icons.scissors}/>
        "Cut and drop"
      } else {
        "Lift it again"
      }
    </button>
    <button class="ghost" disabled={not @history.can_undo()} on.click={step_back()}>"Undo"</button>
    <button
      class="ghost"
      disabled={@section == hair.uncut(@section.head)}
      on.click={start_fresh(@section.head)}
    >
      "Fresh hair"
    </button>
  </div>
  if @would_miss {
    <p class="muted">"No strand reaches past this line, so there's nothing to cut."</p>
  }
}

view AskButton() {
  live question = @work.question()

  <div class="ask">
    <ShieldedButton
      id={aside.ask_button_id}
      disabled={@question is none}
      aria-describedby="ask-note"
      on.press={aside.ask(@question else return)}
    >
      "Ask for this shape"
    </ShieldedButton>
    <p id="ask-note" class="muted">
      if @work.last_cut is none {
        "The hair is uncut, so there's no shape to ask for."
      } else if @question is none {
        "An earlier cut still shows, and a question needs a shape that one cut leaves."
      }
    </p>
  </div>
}

view Lengths() {
  <ul class="lengths" aria-label="Each strand's length">
    for strand, length in @section.ends key strand {
      <li class="strand-{strand}">
        <span>{words.strand_name(strand)}</span>
        <span class="bar" style.width="{length * 100 / path.max_length}%"></span>
        <b>{words.centimeters(length)}</b>
      </li>
    }
  </ul>
}
