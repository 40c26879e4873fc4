// The page's frame, with its dialogs and its keys.
import icons { Icon }
import router
import site
import widgets/dialog
import widgets/shortcuts
import widgets/toasts
import ./editor
import ./game { game }
import ./help { Command, Help }
import ./playbill { Playbill }
import ./programme { Act }
import ./progress
import ./show { Show }
import ./sound
import ./stillness

// The site works in any folder.
const config = site.Config { base: "./" }

// Clear rubs out nothing until the player has said so, whichever control or key it's put on.
claim before editor.editor.clear() { dialog.confirm returned true }

type Dialog = programme | help

view Page() {
  live act = Act.from_id(router.query("act") else "") else progress.opening_act

  <Theater key={@act.id()} act={@act}/>
}

view Theater(act: Act) {
  live play = game(act)
  var dialog: Dialog? = none
  var listener = shortcuts.Listener()

  fn run(command: Command) {
    match command {
      :next_trial => @play.stage.turn_page(1)
      :previous_trial => @play.stage.turn_page(-1)
      :replay => @play.stage.perform([@play.stage.trial])
      :hint => @play.hints.ask()
      :suppose => @play.marking.suppose()
      :undo => @play.marking.undo()
      :redo => @play.marking.redo()
      :help => @dialog = :help
    }
  }

  <div
    class="page dark"
    style.--length-in-use="{stillness.length_in_use}px"
    on.keydown.escape={@play.calls.cancel()}
    on.keydown={if @listener.press(event, help.commands) is some(id) { run(id) }}
  >
    <title>"{act.title()} · Who Was Holding Hands"</title>
    <header class="marquee">
      <h1>"Who Was Holding Hands"</h1>
      <button class="ghost" aria-label="Programme" on.click={@dialog = :programme}>
        <Icon name={icons.ticket}/><span class="wide-only">"Programme"</span>
      </button>
      <button class="ghost" aria-label="How to play" on.click={@dialog = :help}>
        <Icon name={icons.book_open}/><span class="wide-only">"How to play"</span>
      </button>
      <SoundSwitch/>
    </header>
    <Show play={@play} act={act}/>
    if @dialog == :programme { <Playbill current={act} on.close={@dialog = none}/> }
    if @dialog == :help { <Help on.close={@dialog = none}/> }
    <dialog.ConfirmDialog/>
    <toasts.ToastList/>
  </div>
}

view SoundSwitch() {
  <button
    class="ghost icon"
    aria-label={if sound.is_on { "Mute" } else { "Unmute" }}
    on.click={sound.toggle()}
  >
    <Icon name={if sound.is_on { icons.volume_2 } else { icons.volume_x }}/>
  </button>
}
