// A small drawing of one trial, run on one arrangement.
import ./grid { Crowd, Gap, Guest, column_of, row_of }
import ./holds { Holds }
import ./signs { AbsentSign, SourceSign }
import ./trial { Counts, Trial }

const pitch = 16

fn x_of(guest: Guest) -> Int { column_of(guest) * pitch + pitch / 2 }
fn y_of(guest: Guest) -> Int { row_of(guest) * pitch + pitch / 2 }

fn lines_for(gaps: [Gap]) -> Text {
  var path = ""
  for gap in gaps {
    (a, b) = (grid.first_guest(gap), grid.second_guest(gap))
    path.add("M{x_of(a)} {y_of(a)}L{x_of(b)} {y_of(b)}")
  }

  path
}

// `pencilled` lists those of the handholds that aren't in ink.
pub view Sketch(crowd: Crowd, holds: Holds, trial: Trial, counts: Counts, pencilled: [Gap] = []) {
  live ripple = trial.ripple(holds)
  width = crowd.columns * pitch

  <svg class="sketch" viewBox="0 0 {width + 20} {crowd.rows * pitch}" aria-hidden="true">
    <path class="rule" d="M{width + 2} 1v{crowd.rows * pitch - 2}"/>
    <path class="lines" d={lines_for(holds.gaps().filter(gap => not pencilled.has(gap)))}/>
    if not pencilled.is_empty() { <path class="pencil" d={lines_for(pencilled)}/> }
    for guest in crowd.guests() {
      <g transform="translate({x_of(guest)} {y_of(guest)}) scale(0.42)">
        if guest == trial.source {
          <SourceSign/>
        } else if guest == trial.absent {
          <AbsentSign/>
        } else if @ripple.reaches(guest) {
          <circle class="reached" r="11"/>
        } else {
          <circle class="calm" r="6"/>
        }
      </g>
    }
    for row in 0..crowd.rows {
      <text class.zero={counts[row] == 0} x={width + 12} y={row * pitch + 13}>{counts[row]}</text>
    }
  </svg>
}
