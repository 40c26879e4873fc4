import icons { Icon }
import router
import widgets/toasts
import ./playbill { Playbill }
import ./programme { Act }
import ./progress
import ./show { Show }
import ./sound

view Page() {
  live current = Act.from_id(router.query("act") else "") else progress.opening_act
  var is_choosing = false

  <div class="page dark">
    <title>"{@current.title()} · Who Was Holding Hands"</title>
    <header class="marquee">
      <h1>"Who Was Holding Hands"</h1>
      <button on.click={@is_choosing = true}><Icon name={icons.ticket}/>"Programme"</button>
      <SoundSwitch/>
    </header>
    <Show key={@current.id()} act={@current}/>
    if @is_choosing {
      <Playbill current={@current} on.close={@is_choosing = false}/>
    }
    <toasts.ToastList/>
  </div>
}

view SoundSwitch() {
  <button
    class="ghost icon"
    aria-label={if sound.is_on { "Mute" } else { "Unmute" }}
    on.click={sound.toggle()}
  >
    <Icon name={if sound.is_on { icons.volume_2 } else { icons.volume_x }}/>
  </button>
}
