// The strip above the stage, which says what happens in the chosen trial.
import icons { Icon }
import ./calling { Call }
import ./game { game }
import ./trial { Trial }
import ./wording

pub view Lecturer(play: game) {
  <div class="lecturer">
    <Machine is_turning={play.stage.playback.is_playing}/>
    <div class="caption" aria-live="polite">
      if play.calls.call is some(call) { <Prompt call={call}/> } else { <Caption play={play}/> }
    </div>
    if play.calls.call is some(:choosing_absent(source)) {
      <button class="primary" on.click={play.calls.finish(Trial { source })}>"Nobody"</button>
    }
    if play.calls.call is none {
      <button class="replay" on.click={play.stage.perform([play.stage.trial])}>
        <Icon name={icons.zap}/>"Replay"
      </button>
    } else {
      <button class="ghost" on.click={play.calls.cancel()}>"Cancel"</button>
    }
  </div>
}

view Caption(play: game) {
  standing = play.stage.clue.standing(play.notes)

  <small class="eyebrow">{play.title_of(play.stage.clue)}</small>
  <p class="setup">{wording.describe_trial(play.stage.trial)}</p>
  <p class="outcome outcome-{standing.name}">
    {wording.describe_outcome(play.stage.clue, play.stage.ripple.counts(), standing)}
  </p>
}

view Prompt(call: Call) {
  (question, answers) = match call {
    :choosing_source => ("Who gets the tingle?", "Choose a guest.")
    :choosing_absent(_) => ("And who steps out?", "Choose another guest, or Nobody.")
  }

  <p class="setup">{question}</p>
  <p class="outcome">{answers}</p>
}

// A Wimshurst machine, with its disk, its two jars and its spark gap.
view Machine(is_turning: Bool) {
  <svg class="machine" class.turning={is_turning} viewBox="-50 -42 100 80" aria-hidden="true">
    <circle r="26" fill="#9ff0ff1c" stroke="#9fd0d8" stroke-width="1.5"/>
    <circle class="sectors" r="19" pathLength="24"/>
    <path class="wood" d="M-9 30L0 0l9 30M-45 33h90"/>
    <path class="jar" d="M-43 29v-24h12v24zM43 29v-24h-12v24z"/>
    <path class="rod" d="M-37 5v-20l22-19M37 5v-20l-22-19"/>
    <path class="arc" d="M-11-34l5-5l4 9l5-9l3 8l5-3"/>
    <path class="knobs" d="M-15-34h0M15-34h0M0 0h0"/>
  </svg>
}
