// Dragging from guest to guest joins their hands. A drag that begins along a handhold parts them.
import ./game { game }
import ./grid { Guest }
import ./layout { Point }
import ./notes { Mark }
import ./worksheet { Letter }

// The mark is settled by the first gap that's crossed and isn't locked.
data Stroke { pointer: Int, at: Guest, letter: Letter?, mark: Mark? = none }

pub helper dragging(play: game) {
  var stroke: Stroke? = none

  pub fn press(event: PointerEvent) {
    if event.button != 0 or play.calls.call is not none { return }
    if @stroke is some(stroke) and stroke.pointer != event.id { return }
    @stroke = guest_under(event)
      .map(guest => Stroke { pointer: event.id, at: guest, letter: play.marking.staged })
    play.marking.end_stroke()
  }

  pub fn move(event: PointerEvent) {
    var moved = copy @stroke else return
    if moved.pointer != event.id { return }

    // A dialog keeps new presses from the stage, but not a drag that's already under way.
    if play.clear_question.is_asking { return release(event) }

    // What began in pencil mustn't go on in ink, or in another supposition.
    if moved.letter != play.marking.staged { return release(event) }

    guest = guest_under(event) else return
    for gap in grid.gaps_from(moved.at, guest) {
      if play.is_solved { break }
      mark = moved.mark else if play.notes.holds.has(gap) { Mark.blank } else { Mark.held }
      if not play.marking.sheet.is_locked(gap) { moved.mark = mark }

      // Parting hands leaves the crosses alone.
      if mark == :held or play.notes.holds.has(gap) { play.marking.extend_stroke(gap, mark) }
    }

    @stroke = Stroke { ..moved, at: guest }
  }

  pub fn release(event: PointerEvent) {
    if @stroke?.pointer == event.id { @stroke = none }
  }

  fn guest_under(event: PointerEvent) -> Guest? {
    scale = F64(layout.stage_size(play.crowd).x) / event.width
    point = Point {
      x: (event.x * scale).to_int_clamped(-10_000, 10_000),
      y: (event.y * scale).to_int_clamped(-10_000, 10_000),
    }

    layout.guest_under(point, play.crowd)
  }
}
