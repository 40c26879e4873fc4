// The dialog in which to choose an act.
import icons { Icon }
import widgets/dialog
import ./programme { Act, Room }
import ./progress

pub view Playbill(current: Act, on.close) {
  <dialog.Dialog class="playbill" aria-label="Programme" on.close={on.close()}>
    <header>
      <h2>"Programme"</h2>
      <button class="ghost icon" aria-label="Close" on.click={on.close()}>
        <Icon name={icons.x}/>
      </button>
    </header>
    for room in Room.all {
      acts = room.acts()
      solved = acts.count(act => progress.attempt_at(act).was_solved)
      <section class="room">
        <h3>{room.title} <small class="score">"{solved} of {acts.size} solved"</small></h3>
        <p>{room.blurb}</p>
        <div class="tickets">
          for act in acts key act.number {
            <Ticket act={act} is_current={act == current} on.choose={on.close()}/>
          }
        </div>
      </section>
    }
  </dialog.Dialog>
}

view Ticket(act: Act, is_current: Bool, on.choose) {
  attempt = progress.attempt_at(act)
  is_begun = attempt.has_marks()
  state = if attempt.was_solved { ", solved" } else if is_begun { ", begun" } else { "" }

  <a
    class="ticket"
    class.solved={attempt.was_solved}
    class.begun={is_begun}
    href="?act={act.id()}"
    aria-label="{act.title()}{state}"
    aria-current={if is_current { "page" }}
    autofocus={is_current}
    on.click={on.choose()}
  >
    {act.number}
  </a>
}
