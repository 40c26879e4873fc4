// The rules and the keys.
import icons { Icon }
import widgets/dialog
import widgets/shortcuts
import ./signs { AbsentSign, SourceSign }

pub type Command = next_trial | previous_trial | replay | hint | suppose | undo | redo | help

pub const commands: List<shortcuts.Command<Command>> = [
  shortcuts.Command { id: Command.next_trial, label: "Next trial", keys: "n" },
  shortcuts.Command { id: Command.previous_trial, label: "Previous trial", keys: "p" },
  shortcuts.Command { id: Command.replay, label: "Replay", keys: "r" },
  shortcuts.Command { id: Command.hint, label: "Hint", keys: "h" },
  shortcuts.Command { id: Command.suppose, label: "Suppose", keys: "s" },
  shortcuts.Command { id: Command.undo, label: "Undo", keys: "mod+z" },
  shortcuts.Command { id: Command.redo, label: "Redo", keys: "mod+shift+z" },
  shortcuts.Command { id: Command.help, label: "How to play", keys: "?" },
]

pub view Help(on.close) {
  <dialog.Dialog class="help" aria-label="Rules and keys" on.close={on.close()}>
    <header>
      <h2>"How to play"</h2>
      <button class="ghost icon" aria-label="Close" on.click={on.close()}>
        <Icon name={icons.x}/>
      </button>
    </header>
    <p>
      "Each guest secretly holds hands with up to two neighbors: beside, in front or behind. "
      "The handholds are the same in every trial, and just one arrangement fits them all. Find it."
    </p>
    <ul class="legend">
      <li>
        <svg viewBox="-20 -20 40 40" aria-hidden="true"><SourceSign/></svg>
        "This guest gets the tingle. They jump, and so does everyone who's connected to them."
      </li>
      <li>
        <svg viewBox="-20 -20 40 40" aria-hidden="true"><AbsentSign/></svg>
        "This guest has stepped out for one trial, and the tingle can't cross their place."
      </li>
      <li>
        <span class="sample-dial" aria-hidden="true">"3"</span>
        "A dial shows how many in its row really jumped. The guests on the stage act out your marks, right or wrong."
      </li>
    </ul>
    <h3>"Marking"</h3>
    <p>
      "Click a gap to join hands, again to cross it out, and again to clear it. "
      "You can also drag from guest to guest, or right-click a gap to cross it out. "
      "Crosses are only for your own use."
    </p>
    <p>"A trial can agree with wrong marks. You've won when they all agree at once."</p>
    <p>"If you're stuck, ask for a hint, or call a trial of your own. You never need to guess."</p>
    <h3>"Supposing"</h3>
    <p>
      "Your marks are in ink. To try a route first, press Suppose and mark it in pencil, which is hatched, with its crosses in boxes. "
      "You can keep six suppositions, A to F, and a letter puts its own on the stage. It says “clashes” if any card would. "
      "While any is open, only taking a hint can change the ink. A hint goes by the ink alone, and stays up while you pencil its routes."
    </p>
    <p>
      "“Drop it” discards the one on the stage. “Ink it” inks that one, and “Ink what they share” inks just the marks that are in every one. "
      "Both of those discard them all. Only ink wins."
    </p>
    <div class="keyboard">
      <h3>"Keys"</h3>
      <p>
        "Tab to the stage, and then the arrows choose a gap, Space marks it and X crosses it out."
      </p>
      <shortcuts.Sheet class="keys" commands={commands}/>
    </div>
  </dialog.Dialog>
}
