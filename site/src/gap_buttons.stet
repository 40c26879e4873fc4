// A button over each gap on the stage.
import ./cast { name_of }
import ./game { game }
import ./grid { Gap }
import ./layout
import ./notes { Mark, next_mark }

table describe(mark: Mark) -> Str {
  :blank => "not marked"
  :held  => "holding hands"
  :apart => "not holding hands"
}

pub view GapButtons(play: game) {
  <div role="group" aria-label="Handholds">
    for gap in play.crowd.gaps() { <GapButton play={play} gap={gap}/> }
  </div>
}

view GapButton(play: game, gap: Gap) {
  live mark = play.notes.mark_at(gap)
  middle = layout.middle_of(gap)

  <button
    class="plain gap"
    class.sideways={grid.is_sideways(gap)}
    style.--x={middle.x}
    style.--y={middle.y}
    aria-label="{name_of(grid.first_guest(gap))} and {name_of(grid.second_guest(gap))}"
    aria-description={describe(@mark)}
    on.click={play.mark(gap, next_mark(@mark))}
    on.contextmenu.prevent={play.mark(gap, if @mark == :apart { :blank } else { :apart })}
  ></button>
}
