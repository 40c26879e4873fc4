// The controls for supposing: a button for each open letter, and the ways to finish.
import icons { Icon }
import ./game { game }
import ./wording { name_of_letter }
import ./worksheet { Letter, letters }

pub view Suppositions(play: game) {
  fn drop() {
    play.marking.drop()
    Window.focus(if play.marking.is_supposing { "drop" } else { "suppose" })
  }

  <section class="suppositions" aria-label="Suppositions">
    <div class="letters">
      <button id="suppose" disabled={not play.can_suppose} on.click={play.suppose()}>
        <Icon name={icons.pencil}/>"Suppose"
      </button>
      for letter in letters {
        if play.marking.sheet.is_open(letter) {
          <LetterButton play={play} letter={letter}/>
        } else {
          <span class="free-letter"></span>
        }
      }
    </div>
    <div class="endings">
      // Each letter gets a new button, so Stet drops the second half of a double click or tap.
      <button
        id="drop"
        key={play.marking.staged else -1}
        disabled={not play.marking.is_supposing}
        on.click={drop()}
      >
        "Drop it"
      </button>
    </div>
    <p class="sr-only" role="status">
      if play.marking.staged is some(letter) {
        "Supposition {name_of_letter(letter)} is on the stage."
      }
    </p>
  </section>
}

view LetterButton(play: game, letter: Letter) {
  <button
    class="plain letter"
    aria-label="Supposition {name_of_letter(letter)}"
    aria-pressed={play.marking.staged == letter}
    on.click={play.stage_supposition(letter)}
  >
    <span class="initial">{name_of_letter(letter)}</span>
  </button>
}
