// The evening's programme: three lessons, and then three rooms of puzzles that grow harder.
import ./compose { Recipe }
import ./deduce { Effort }
import ./grid { Crowd }
import ./lessons
import ./puzzle { Puzzle }

pub table Room | title: Str     | blurb: Str                              | act_count: Int {
  lessons      | "Lessons"      | "Three short acts that teach the trick" | 3
  parlor       | "Parlor"       | "16 guests, and short chains"           | 20
  salon        | "Salon"        | "25 guests, and more to keep in mind"   | 20
  hall         | "Lecture Hall" | "36 guests, and long, winding chains"   | 20
}

// One puzzle's place in the programme.
pub data Act { room: Room, number: Int } where 1 <= number <= room.act_count

pub const first_act = Act { room: :lessons, number: 1 }

pub fn Room.acts(self) -> List<Act> {
  List.filled_by(@act_count, i => Act { room: self, number: i + 1 })
}

pub fn all_acts() -> List<Act> { Room.all.flat_map(room => room.acts()) }

pub fn Act.title(self) -> Text {
  if @room == :lessons { "Lesson {@number}" } else { "{@room.title} No. {@number}" }
}

// The act's name in an address, and in what's saved.
pub fn Act.id(self) -> Text { "{@room.name}-{@number}" }

pub fn Act.from_id(id: Str) -> Act? { all_acts().first_where(act => act.id() == id) }

pub fn Act.next(self) -> Act? {
  acts = all_acts()
  acts.get((try acts.find(self)) + 1)
}

pub fn Act.puzzle(self) -> Puzzle {
  (size, longest, min_routes, effort) = match @room {
    :lessons => return lessons.puzzle(@number)
    :parlor => (4, 6, 1, Effort { routes: 3, steps: 60 })
    :salon => (5, 9, 2, Effort { routes: 4, steps: 100 })
    :hall => (6, 12, 3, Effort { routes: 6, steps: 150 })
  }

  crowd = Crowd { rows: size, columns: size }
  compose.compose(Recipe { crowd, longest, effort, min_routes }, @number)
}
