// The screen for one act.
import icons { Icon }
import ./finale { Finale }
import ./game { game }
import ./groups { Group }
import ./hint_card { HintCard }
import ./lecturer { Lecturer }
import ./lessons
import ./notebook { Notebook }
import ./programme { Act }
import ./stage { Stage }
import ./suppositions { Suppositions }
import ./wording

pub view Show(play: game, act: Act) {
  <main class="show">
    <section class="theater" aria-label="The stage">
      <Lecturer play={play}/>
      <Stage play={play}/>
      <div class="footlights">
        <Tally groups={play.groups}/>
        <Tools play={play}/>
      </div>
    </section>
    <section class="desk" aria-label="The notebook">
      <div class="billing">
        <h2>{act.title()}</h2>
        if act.room == :lessons and not play.is_solved {
          for paragraph in lessons.advice(act.number) { <p>{paragraph}</p> }
        }
      </div>
      <Suppositions play={play}/>
      if play.is_solved { <Finale play={play} act={act}/> }
      if play.hints.hint is some(hint) { <HintCard play={play} hint={hint}/> }
      <Notebook play={play}/>
    </section>
  </main>
}

view Tally(groups: [Group]) {
  chains = groups.count(group => group.shape == :chain)
  rings = groups.count(group => group.shape == :ring)

  <ul class="tally" aria-label="Your marks make">
    <li class="chains">{wording.count_of(:chain, chains)}</li>
    <li class="rings">{wording.count_of(:ring, rings)}</li>
  </ul>
}

view Tools(play: game) {
  <div class="tools">
    <button class="ghost" disabled={play.is_solved} on.click={play.hints.ask()}>
      <Icon name={icons.lightbulb}/><span>"Hint"</span>
    </button>
    <button class="ghost" disabled={not play.marking.can_undo} on.click={play.marking.undo()}>
      <Icon name={icons.undo_2}/><span>"Undo"</span>
    </button>
    <button class="ghost" disabled={not play.marking.can_redo} on.click={play.marking.redo()}>
      <Icon name={icons.redo_2}/><span>"Redo"</span>
    </button>
    <button
      class="ghost"
      disabled={not play.marking.can_clear}
      on.click={play.clear_question.ask()}
    >
      <Icon name={icons.eraser}/><span>"Clear"</span>
    </button>
  </div>
}
