// A card for each trial, which puts that trial on the stage.
import icons { Icon }
import ./clue { Clue, Standing }
import ./game { game }
import ./sketch { Sketch }
import ./wording { describe_counts, describe_trial, name_of_letter }

table label_for(standing: Standing) -> Str {
  :unexplained  => "to do"
  :explained    => "agrees"
  :contradicted => "clashes"
}

pub view Notebook(play: game) {
  <ol class="trials" aria-label="Trials">
    for i, clue in play.clues key i { <li><Card play={play} clue={clue}/></li> }
    if play.calls.calls_left > 0 and not play.is_solved {
      <li>
        <button class="plain call" aria-label="Call your own trial" on.click={play.calls.begin()}>
          <Icon name={icons.hand}/>
          "Call your own trial"
          <small>"{play.calls.calls_left} left"</small>
        </button>
      </li>
    }
  </ol>
}

view Card(play: game, clue: Clue) {
  live standing = clue.standing(play.notes)

  <button
    class="plain trial trial-{@standing.name}"
    aria-pressed={play.stage.trial == clue.trial}
    on.click={play.stage.show(clue.trial)}
  >
    <span class="heading">
      <b>{play.title_of(clue)}</b> <span class="standing">{label_for(@standing)}</span>
    </span>
    <span class="sr-only">"{describe_trial(clue.trial)} {describe_counts(clue, play.crowd)}"</span>
    if play.marking.staged is some(letter) {
      <span class="sr-only">"Judged with supposition {name_of_letter(letter)} in pencil."</span>
    }
    <Sketch
      crowd={play.crowd}
      holds={play.notes.holds}
      trial={clue.trial}
      counts={clue.counts}
      pencilled={play.pencilled_holds}
    />
  </button>
}
