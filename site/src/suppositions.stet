// The controls for supposing: a button for each open letter, and the ways to finish.
import icons { Icon }
import ./clue { standing_of_all }
import ./game { game }
import ./wording { name_of_letter }
import ./worksheet { Letter, letters }

pub view Suppositions(play: game) {
  live is_worth_inking =
    play.marking.sheet.is_supposing() and standing_of_all(play.clues, play.notes) == :explained

  // The button that was pressed has been replaced or disabled. After a win, the finale has the
  // focus.
  fn keep_focus() {
    if not play.is_solved {
      Window.focus(if play.marking.sheet.is_supposing() { "drop" } else { "suppose" })
    }
  }

  <section class="suppositions" aria-label="Suppositions">
    <div class="letters">
      <button
        id="suppose"
        disabled={not play.marking.can_suppose}
        on.click={play.marking.suppose()}
      >
        <Icon name={icons.pencil}/>"Suppose"
      </button>
      for letter in letters {
        if play.marking.sheet.is_open(letter) {
          <LetterButton play={play} letter={letter}/>
        } else {
          <span class="free-letter"></span>
        }
      }
    </div>
    <div class="endings">
      // Each letter gets a new button, so Stet drops the second half of a double click or tap.
      <button
        id="drop"
        key={play.marking.staged else -1}
        disabled={not play.marking.sheet.is_supposing()}
        on.click={
          play.marking.drop()
          keep_focus()
        }
      >
        "Drop it"
      </button>
      <button
        class.inviting={@is_worth_inking}
        disabled={not play.marking.can_ink}
        on.click={
          play.marking.ink_staged()
          keep_focus()
        }
      >
        "Ink it"
      </button>
      <button
        disabled={not play.marking.can_ink_shared}
        on.click={
          play.marking.ink_shared()
          keep_focus()
        }
      >
        "Ink what they share"
      </button>
    </div>
    <div role="status">
      if @is_worth_inking {
        <p class="invitation">"Every trial agrees. Ink it to finish the act."</p>
      }
    </div>
    <p class="sr-only" role="status">
      if play.marking.staged is some(letter) {
        "Supposition {name_of_letter(letter)} is on the stage."
      }
    </p>
  </section>
}

view LetterButton(play: game, letter: Letter) {
  live notes = play.marking.sheet.notes(letter)
  live clashes = standing_of_all(play.clues, @notes) == :contradicted

  <button
    class="plain letter"
    aria-label="Supposition {name_of_letter(letter)}{if @clashes { ", clashes" } else { "" }}"
    aria-pressed={play.marking.staged == letter}
    on.click={play.stage_supposition(letter)}
  >
    <span class="initial">{name_of_letter(letter)}</span>
    if @clashes { <span class="clash">"clashes"</span> }
  </button>
}
