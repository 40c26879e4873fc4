// Three small puzzles, written by hand, that each teach one idea.
import ./deduce { Effort }
import ./grid { Crowd, Guest }
import ./holds { Holds }
import ./puzzle { Puzzle }
import ./trial { Trial }

data Lesson { crowd: Crowd, lines: List<List<Guest>>, trials: List<Trial> }

// Guests are numbered across a floor six wide, so the rows begin with 0, 6 and 12.
const lessons = [
  Lesson {
    crowd: Crowd { rows: 3, columns: 3 },
    lines: [[0, 1, 2], [6, 12, 13], [7, 8, 14]],
    trials: [Trial { source: 0 }, Trial { source: 6 }, Trial { source: 14 }],
  },
  Lesson {
    crowd: Crowd { rows: 3, columns: 3 },
    lines: [[12, 13, 14, 8], [2, 1, 7, 6, 0]],
    trials: [
      Trial { source: 12 },
      Trial { source: 13, absent: 14 },
      Trial { source: 2 },
      Trial { source: 2, absent: 0 },
    ],
  },
  Lesson {
    crowd: Crowd { rows: 2, columns: 4 },
    lines: [[0, 1, 7, 6, 0], [2, 3, 9, 8]],
    trials: [
      Trial { source: 0, absent: 1 },
      Trial { source: 0, absent: 6 },
      Trial { source: 3 },
      Trial { source: 2, absent: 3 },
    ],
  },
]

pub fn puzzle(number: Int) -> Puzzle {
  lesson = lessons[number - 1]
  Puzzle.of(lesson.crowd, Holds.along(lesson.lines), lesson.trials, Effort { routes: 3, steps: 60 })
    else panic("a lesson isn't a fair puzzle")
}
