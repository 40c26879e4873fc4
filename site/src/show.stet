// The screen for one act.
import ./game { game }
import ./groups { Group }
import ./lecturer { Lecturer }
import ./notebook { Notebook }
import ./programme { Act }
import ./stage { Stage }

pub view Show(act: Act) {
  live play = game(act)

  <main class="show">
    <section class="theater" aria-label="The stage">
      <Lecturer play={@play}/>
      <Stage play={@play}/>
      <div class="footlights"><Tally groups={@play.groups}/></div>
    </section>
    <section class="desk" aria-label="The notebook">
      <h2>{act.title()}</h2>
      <Notebook play={@play}/>
    </section>
  </main>
}

view Tally(groups: [Group]) {
  chains = groups.count(group => group.shape == :chain)
  rings = groups.count(group => group.shape == :ring)

  <ul class="tally" aria-label="Your marks make">
    <li class="chains">{chains.with_noun("open chain", "open chains")}</li>
    <li class="rings">{rings.with_noun("closed ring", "closed rings")}</li>
  </ul>
}
