import router
import widgets/toasts
import ./programme { Act }
import ./show { Show }

view Page() {
  live current = Act.from_id(router.query("act") else "") else programme.first_act

  <div class="page dark">
    <title>"{@current.title()} · Who Was Holding Hands"</title>
    <header class="marquee"><h1>"Who Was Holding Hands"</h1></header>
    <Show key={@current.id()} act={@current}/>
    <toasts.ToastList/>
  </div>
}
