// What's shown once an act is solved.
import icons { Icon }
import ./game { game }
import ./holds { Holds }
import ./programme { Act }
import ./sketch { Sketch }
import ./wording

pub view Finale(play: game, act: Act) {
  <section class="placard finale" tabindex="-1" autofocus aria-label="Solved">
    <h3>"Bravo!"</h3>
    <p class="summary">
      "It was {wording.describe_groups(play.groups)}. No other handholds fit every trial."
    </p>
    <p>"Click any guest to give them a tingle."</p>
    <div class="row">
      if act.next() is some(next) {
        <a class="button primary" href="?act={next.id()}">
          "On to {next.title()}"
          <Icon name={icons.arrow_right}/>
        </a>
      }
      <button on.click={play.stage.perform(play.clues.map(clue => clue.trial))}>
        "Replay every trial"
      </button>
    </div>
    <Purpose play={play}/>
  </section>
}

// The competing arrangement that the trial on the stage was chosen to rule out.
view Purpose(play: game) {
  index = play.puzzle.clues.find(play.stage.clue) else return

  <details class="purpose">
    <summary>"What was Trial {index + 1} for?"</summary>
    <p>"It gives these two different counts, and no earlier trial does."</p>
    <div class="sketches">
      <Outcome play={play} holds={play.puzzle.secret} label="The truth"/>
      <Outcome play={play} holds={play.puzzle.rivals[index]} label="A rival"/>
    </div>
  </details>
}

view Outcome(play: game, holds: Holds, label: Str) {
  <figure>
    <Sketch
      crowd={play.crowd}
      holds={holds}
      trial={play.stage.trial}
      counts={play.stage.trial.counts(holds)}
    />
    <figcaption>{label}</figcaption>
  </figure>
}
