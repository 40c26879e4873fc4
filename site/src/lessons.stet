// Three small puzzles, written by hand, that each teach one idea.
import ./deduce { Effort }
import ./grid { Crowd, Guest }
import ./holds { Holds }
import ./puzzle { Puzzle }
import ./trial { Trial }

data Lesson { crowd: Crowd, lines: List<List<Guest>>, trials: List<Trial>, advice: List<Text> }

// Guests are numbered across a floor six wide, so the rows begin with 0, 6 and 12.
const lessons = [
  Lesson {
    crowd: Crowd { rows: 3, columns: 3 },
    lines: [[0, 1, 2], [6, 12, 13], [7, 8, 14]],
    trials: [Trial { source: 0 }, Trial { source: 6 }, Trial { source: 14 }],
    advice: [
      "These guests secretly held hands. One got a tingle of static, it ran from hand to hand, and the dials show how many jumped in each row. Who was holding hands?",
      "In Trial 1, all three in the top row jumped, and nobody else. Click the gaps between them to join their hands, and then choose the next trial.",
    ],
  },
  Lesson {
    crowd: Crowd { rows: 3, columns: 3 },
    lines: [[12, 13, 14, 8], [2, 1, 7, 6, 0]],
    trials: [
      Trial { source: 12 },
      Trial { source: 13, absent: 14 },
      Trial { source: 2 },
      Trial { source: 2, absent: 0 },
    ],
    advice: [
      "Trial 1 could have gone two ways, so in Trial 2 Ned gets the tingle while Opal steps out. The tingle can't cross her empty place. Afterward she takes the same hands as before.",
      "Click a gap twice to cross it out, when you're sure that nobody held hands there.",
    ],
  },
  Lesson {
    crowd: Crowd { rows: 2, columns: 4 },
    lines: [[0, 1, 7, 6, 0], [2, 3, 9, 8]],
    trials: [
      Trial { source: 0, absent: 1 },
      Trial { source: 0, absent: 6 },
      Trial { source: 3 },
      Trial { source: 2, absent: 3 },
    ],
    advice: [
      "Nobody has more than two hands, so every group is an open chain or a closed ring.",
      "When someone steps out of a chain, it's cut. When someone steps out of a ring, the tingle goes the other way round. Which of these groups is a ring?",
    ],
  },
]

pub fn advice(number: Int) -> List<Text> { lessons[number - 1].advice }

pub fn puzzle(number: Int) -> Puzzle {
  lesson = lessons[number - 1]
  Puzzle.of(lesson.crowd, Holds.along(lesson.lines), lesson.trials, Effort { routes: 3, steps: 60 })
    else panic("a lesson isn't a fair puzzle")
}
