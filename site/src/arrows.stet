// Where the arrow keys lead among the gaps.
import ./grid { Crowd, Gap }
import ./layout { middle_of }

// Left and Right stay on one line. Up and Down zigzag, so that they pass both kinds of gap.
pub fn gap_after(key: Str, gap: Gap, crowd: Crowd) -> Gap? {
  here = middle_of(gap)
  ahead = crowd.gaps().filter(other => {
    there = middle_of(other)
    match key {
      "ArrowLeft" => there.y == here.y and there.x < here.x
      "ArrowRight" => there.y == here.y and there.x > here.x
      "ArrowUp" => there.y < here.y
      "ArrowDown" => there.y > here.y
      else => false
    }
  })

  ahead.min_by(
    other => ((middle_of(other).y - here.y).abs(), (column_of(other) - column_of(gap)).abs())
  )
}

fn column_of(gap: Gap) -> Int { grid.column_of(grid.first_guest(gap)) }
