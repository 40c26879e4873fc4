// A button over each gap on the stage.
import widgets/shortcuts
import ./arrows
import ./game { game }
import ./grid { Gap }
import ./layout
import ./notes { Mark, next_mark }
import ./wording { pair_at }

table describe(mark: Mark, is_pencil: Bool) -> Str {
  :blank | _     => "not marked"
  :held  | false => "holding hands"
  :held  | true  => "holding hands, in pencil"
  :apart | false => "not holding hands"
  :apart | true  => "not holding hands, in pencil"
}

// The Tab key stops at just one gap, and the arrow keys move between them.
pub view GapButtons(play: game, edit current: Gap) {
  fn follow_arrow(event: KeyEvent) {
    if event.alt or event.ctrl or event.meta { return }
    next = arrows.gap_after(event.key, @current, play.crowd) else return
    event.prevent_default()
    Window.focus("gap-{next}")
  }

  <div role="group" aria-label="Handholds" on.keydown={follow_arrow(event)}>
    for gap in play.crowd.gaps() {
      <GapButton play={play} gap={gap} is_current={gap == @current} on.focus={@current = gap}/>
    }
  </div>
}

view GapButton(play: game, gap: Gap, is_current: Bool, on.focus) {
  live mark = play.notes.mark_at(gap)
  live is_pencil = play.pencilled.has(gap)

  fn toggle_cross() {
    play.marking.mark(gap, if @mark == :apart { :blank } else { :apart })
  }

  middle = layout.middle_of(gap)

  <button
    id="gap-{gap}"
    tabindex={if is_current { 0 } else { -1 }}
    class="plain hotspot gap"
    class.sideways={grid.is_sideways(gap)}
    style.--x={middle.x}
    style.--y={middle.y}
    aria-label={pair_at(gap)}
    aria-description={describe(@mark, @is_pencil)}
    on.click={play.marking.mark(gap, next_mark(@mark))}
    on.contextmenu.prevent={toggle_cross()}
    on.keydown={if shortcuts.keys_of(event) == "x" { toggle_cross() }}
    on.focus={on.focus()}
  ></button>
}
