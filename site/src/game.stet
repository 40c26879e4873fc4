// The state of one act as it's being played.
import widgets/dialog
import widgets/toasts
import ./clue { Clue }
import ./editor { editor }
import ./grid { Guest }
import ./groups
import ./hint { Hint, hint_for }
import ./programme { Act }
import ./progress
import ./replay { replay }
import ./saved_marks { saved_marks }
import ./sound
import ./trial { Trial }
import ./wording
import ./worksheet { Letter, Worksheet }

const pause_between_trials = 400ms

// How far the player has got in calling a trial of their own.
pub type Call = choosing_source | choosing_absent(source: Guest)

pub helper game(act: Act) {
  pub live puzzle = act.puzzle()
  pub live crowd = @puzzle.crowd

  live saved = saved_marks(
    act,
    @puzzle,
    on.before_save: prepare_for(value),
    on.after_save: if @is_solved { celebrate() },
    on.outside_change: catch_up(),
  )

  pub live marking = editor(@puzzle, @saved)

  // The stage and the cards go by the ink and the staged pencil together, but only ink wins.
  pub live notes = @marking.notes
  pub live ink = @marking.sheet.ink
  pub live pencilled = @notes.holds.gaps().filter(gap => not @ink.holds.has(gap))
  pub live is_solved = @marking.is_solved
  pub live groups = groups.groups_in(@notes.holds, @crowd)

  // The notebook has the puzzle's own trials, and then any that the player has called.
  live logbook = progress.attempt_at(act).logbook(@puzzle)
  pub live calls_left = @logbook.calls_left()
  pub live clues = @logbook.clues()

  pub fn title_of(clue: Clue) -> Text {
    if @puzzle.clues.find(clue) is some(index) { return "Trial {index + 1}" }
    if @logbook.extras.find(clue.trial) is some(index) {
      "Extra {index + 1}"
    } else {
      "Just for fun"
    }
  }

  // The trial that's on the stage, with what really happened in it. That may not be the chosen one,
  // since a trial that's just for fun has to go once the act is no longer solved.
  var chosen: Trial = @puzzle.clues[0].trial
  pub live clue = @logbook.on_stage(@chosen, @ink.holds)
  pub live trial = @clue.trial

  // What would happen in it if the player's marks were right.
  pub live ripple = @trial.ripple(@notes.holds)

  pub live playback = replay(@ripple)

  pub live shown_absent = if @call is none { @trial.absent } else { none }

  pub fn shows_jumping(guest: Guest) -> Bool { @call is none and @playback.shown.reaches(guest) }

  pub fn stage_trial(trial: Trial) {
    stop_performing()
    @chosen = trial
  }

  // Moves forward or back through the notebook, and wraps round at its ends. A trial that's just
  // for fun has no card, and counts as lying between the last and the first.
  pub fn turn_page(by_pages: Int) {
    at = @clues.find(@clue) else if by_pages > 0 { -1 } else { 0 }
    stage_trial(@clues[(at + by_pages).floor_mod(@clues.size)].trial)
  }

  pub action perform(trials: List<Trial>) {
    restart if running

    @call = none
    for trial in trials {
      @chosen = trial
      await @playback.run()
      await sleep(pause_between_trials)
    }
  }

  fn stop_performing() {
    perform.stop()
    @playback.reset()
    @call = none
  }

  action celebrate() {
    restart if running

    @hint = none
    await sound.fanfare()
  }

  // An action would otherwise outlast its act, or resume if the browser kept the page for Back.
  task fall_silent_on_leaving {
    loop {
      // This runs when the act goes, and at the end of each turn of the loop.
      on_exit(() => {
        stop_performing()
        celebrate.stop()
      })

      await Window.wait_for(["pagehide"])
    }
  }

  pub var call: Call? = none

  pub fn begin_call() {
    stop_performing()
    @hint = none
    @call = :choosing_source
  }

  pub fn cancel_call() { @call = none }

  pub fn choose(guest: Guest) {
    match @call {
      some(:choosing_source) => @call = :choosing_absent(guest)
      some(:choosing_absent(source)) => if guest != source {
        finish_call(Trial { source, absent: guest })
      }
      none => if @is_solved { perform([Trial { source: guest }]) }
    }
  }

  pub fn finish_call(trial: Trial) {
    if progress.save_call(act, @puzzle, trial) { perform([trial]) } else { cancel_call() }
  }

  pub fn stage_supposition(letter: Letter) {
    stop_performing()
    @marking.stage(letter)
  }

  // A hint goes by the ink alone. It stays while the player works through it or uses the pencil,
  // and goes when they ink anything else.
  pub var hint: Hint? = none
  pub live hinted = if @hint is some(hint) { hint.outstanding(@ink) } else { [] }

  pub fn ask_for_hint() {
    cancel_call()
    @hint = hint_for(@puzzle, @ink)
    if @hint?.reason is some(:follows(index, _)) { stage_trial(@puzzle.clues[index].trial) }
    if @hint is not none { Window.scroll_into_view("hint") }
  }

  pub fn take_hint() {
    taken = (@hint else return).taken_on(@marking.sheet, @puzzle)
    thinned = taken.thinned_since(@marking.sheet, @crowd)
    @marking.take_hint(taken)
    if not thinned.is_empty() {
      toasts.show(wording.describe_lost_pencil(thinned), duration: 6s)
    }
  }

  pub fn dismiss_hint() { @hint = none }

  pub live is_asking_to_clear = ask_to_clear.running

  pub action ask_to_clear() {
    restart if running

    if not @marking.can_clear { return }
    going = if @marking.is_supposing {
      "handhold, cross and supposition"
    } else {
      "handhold and cross"
    }

    is_sure = await dialog.confirm(
      "Rub out {@marking.mark_count.with_noun("mark", "marks")}?",
      detail: "Every {going} in this act will go. The trials stay in your notebook.",
      accept: "Rub them out",
      decline: "Keep my marks",
      is_destructive: true,
    )

    if is_sure { @marking.clear() }
  }

  // Another tab has changed the marks that Undo, the hint and Clear's question were about.
  fn catch_up() {
    @marking.forget_history()
    dismiss_hint()
    if @is_asking_to_clear { ask_to_clear() }
  }

  fn prepare_for(changed: Worksheet) {
    stage_trial(@trial)
    if @hint is some(hint) and not hint.outlasts(@ink, changed.ink, @crowd) { @hint = none }
  }
}
