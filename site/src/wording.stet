// Sentences that describe gaps, trials, groups and suppositions.
import ./cast { name_of }
import ./clue { Clue, Standing }
import ./grid { Crowd, Gap }
import ./groups { Group, Shape }
import ./trial { Counts, Trial }
import ./worksheet { Letter }

pub fn name_of_letter(letter: Letter) -> Text { "ABCDEF"[letter..letter + 1] }

// The two guests beside a gap, such as "Ada and Basil".
pub fn pair_at(gap: Gap) -> Text {
  "{name_of(grid.first_guest(gap))} and {name_of(grid.second_guest(gap))}"
}

pub fn describe_lost_pencil(letters: [Letter]) -> Text {
  names = letters.map(letter => name_of_letter(letter)).join(", ")
  "Nobody has three hands, so the pencil handholds that no longer fit are gone from {names}."
}

pub fn describe_trial(trial: Trial) -> Text {
  start = "{name_of(trial.source)} gets the tingle"
  if trial.absent is some(absent) {
    "{start} while {name_of(absent)} steps out."
  } else {
    "{start}."
  }
}

pub fn describe_counts(clue: Clue, crowd: Crowd) -> Text {
  "Jumped, by row: {clue.counts[..crowd.rows].map(count => "{count}").join(", ")}."
}

// Compares what really happened with what the marks would make happen.
pub fn describe_outcome(clue: Clue, marked: Counts, standing: Standing) -> Text {
  (seen, yours) = (clue.counts.sum(), marked.sum())
  comparison = match standing {
    :explained => "Your marks agree."
    :unexplained => "Your marks reach {yours} so far."
    :contradicted => match crowded_row(marked, clue.counts) {
      some(row) => "Your marks make too many jump in row {row + 1}."
      none => "Your marks stop the tingle at {yours}."
    }
  }

  "{seen.with_noun("guest", "guests")} jumped. {comparison}"
}

fn crowded_row(marked: Counts, seen: Counts) -> Int? {
  for row, count in marked {
    if count > seen[row] { return row }
  }

  none
}

// Such as "2 open chains and 1 closed ring".
pub fn describe_groups(groups: [Group]) -> Text {
  var parts = List<Text>()
  for shape in [Shape.chain, Shape.ring, Shape.alone] {
    count = groups.count(group => group.shape == shape)
    if count > 0 { parts.push(count_of(shape, count)) }
  }

  last = parts.pop() else return "nobody"
  if parts.is_empty() { last } else { "{parts.join(", ")} and {last}" }
}

pub fn count_of(shape: Shape, count: Int) -> Text {
  match shape {
    :chain => count.with_noun("open chain", "open chains")
    :ring => count.with_noun("closed ring", "closed rings")
    :alone => count.with_noun("guest standing alone", "guests standing alone")
  }
}
