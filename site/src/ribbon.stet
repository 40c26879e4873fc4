// The ribbon that runs under a group's handholds. It's cut at the place of whoever has stepped out.
import ./grid { Gap, Guest }
import ./groups { Group }
import ./layout { Point, middle_of, place_of }

// An unbroken length of ribbon, which is all in ink or all in pencil.
data Strand { points: List<Point>, is_pencil: Bool }

fn strands_of(group: Group, pencilled: [Gap], absent: Guest?) -> List<Strand> {
  line = if group.shape == :ring { group.members + [group.members[0]] } else { copy group.members }
  var strands = List<Strand>()
  for i in 1..line.size {
    gap = grid.gap_between(line[i - 1], line[i]) else panic("a group skipped a guest")

    // The ribbon still comes halfway, to show the handhold that will return.
    from = if line[i - 1] == absent { middle_of(gap) } else { place_of(line[i - 1]) }
    to = if line[i] == absent { middle_of(gap) } else { place_of(line[i]) }
    is_pencil = pencilled.has(gap)
    if strands.last() is some(last) and last.points.last() == from and last.is_pencil == is_pencil {
      strands[strands.size - 1].points.push(to)
    } else {
      strands.push(Strand { points: [from, to], is_pencil })
    }
  }

  strands
}

fn text_of(points: [Point]) -> Text { points.map(point => "{point.x},{point.y}").join(" ") }

pub view Ribbon(group: Group, pencilled: [Gap], absent: Guest?) {
  for i, strand in strands_of(group, pencilled, absent) key i {
    if strand.points.first() == strand.points.last() {
      <polygon
        class="ribbon ring"
        class.pencil={strand.is_pencil}
        points={text_of(strand.points[..strand.points.size - 1])}
      />
    } else {
      <polyline
        class="ribbon {group.shape.name}"
        class.pencil={strand.is_pencil}
        points={text_of(strand.points)}
      />
    }
  }
}
