// One act as it's being played. Each part has a file of its own, and this joins them up.
import ./calling { calling }
import ./clearing { clearing }
import ./clue { Clue }
import ./editor { editor }
import ./grid { Guest }
import ./groups
import ./hinting { hinting }
import ./programme { Act }
import ./saved_marks { saved_marks }
import ./sound
import ./staging { staging }
import ./trial { Trial }
import ./worksheet { Letter, Worksheet }

pub helper game(act: Act) {
  pub live puzzle = act.puzzle()
  pub live crowd = @puzzle.crowd

  live saved = saved_marks(
    act,
    @puzzle,
    on.before_save: prepare_for(value),
    on.after_save: if @is_solved { celebrate() },
    on.outside_change: catch_up(),
  )

  pub live marking = editor(@puzzle, @saved)

  pub live calls =
    calling(act, @puzzle, on.begin: make_way_for_call(), on.grant: @stage.perform([value]))

  pub live stage = staging(@marking, @calls)
  pub live hints = hinting(@puzzle, @marking, @calls, @stage)
  pub live clear_question = clearing(@marking)

  // The stage and the cards go by the ink and the staged pencil together, but only ink wins.
  pub live notes = @marking.notes
  pub live pencilled = @marking.pencilled
  pub live is_solved = @marking.is_solved
  pub live groups = groups.groups_in(@notes.holds, @crowd)
  pub live clues = @calls.clues

  // The ribbons and the cards show no crosses, so with this a cross doesn't redraw them.
  pub live pencilled_holds = @pencilled.filter(gap => @notes.holds.has(gap))

  pub fn title_of(clue: Clue) -> Text {
    if @puzzle.clues.find(clue) is some(index) { return "Trial {index + 1}" }
    if @calls.logbook.extras.find(clue.trial) is some(index) {
      "Extra {index + 1}"
    } else {
      "Just for fun"
    }
  }

  // A guest is chosen for a call, or else for a tingle that's just for fun.
  pub fn choose(guest: Guest) {
    if @calls.call is not none {
      @calls.choose(guest)
    } else if @is_solved {
      @stage.perform([Trial { source: guest }])
    }
  }

  pub fn stage_supposition(letter: Letter) {
    @stage.stop()
    @marking.stage(letter)
  }

  // This tab is about to change the marks.
  fn prepare_for(wanted: Worksheet) {
    @stage.stop()
    @stage.forget_displaced_trial()
    @hints.close_on(:own_change(wanted.ink))
  }

  // Another tab has changed the marks that Undo, the hint and Clear's question were about.
  fn catch_up() {
    @marking.forget_history()
    @hints.close_on(:outside_change)
    @clear_question.recount()
  }

  fn make_way_for_call() {
    @stage.stop()
    @hints.close_on(:call)
  }

  action celebrate() {
    restart if running

    await sound.fanfare()
  }

  // An action would otherwise outlast its act, or resume if the browser kept the page for Back.
  task fall_silent_on_leaving {
    loop {
      // This runs when the act goes, and at the end of each turn of the loop.
      on_exit(() => {
        @stage.stop()
        celebrate.stop()
      })

      await Window.wait_for(["pagehide"])
    }
  }
}
