// The guests' names and looks, which go by where they stand.
import ./grid { Guest }

const names: List<Text> = [
  "Ada", "Basil", "Clara", "Digby", "Edith", "Felix",
  "Gus", "Hattie", "Ivor", "Jemima", "Kofi", "Lottie",
  "Mabel", "Ned", "Opal", "Percy", "Queenie", "Rufus",
  "Silas", "Tilly", "Ulric", "Violet", "Walter", "Xanthe",
  "Yara", "Zeke", "Agnes", "Barnaby", "Cora", "Dev",
  "Ernest", "Flora", "Gideon", "Hester", "Idris", "June",
]

const cloths: List<Literal> = [
  "#c8503f", "#e3a93c", "#7fa8dc", "#b287cf", "#86b86a", "#ee9db0", "#e8dcc0",
]

const skins: List<Literal> = ["#f7d3b0", "#b57a4e", "#eab98c", "#8f5b3a", "#fbdfc6"]
const hairs: List<Literal> = ["#4a2c1c", "#c9642c", "#e4ded2", "#241a1c", "#d9a648"]

pub type Hat = top_hat | bowler | fez | feathered | bow | bun

pub data Looks {
  has_gown: Bool,
  has_mustache: Bool,
  has_spectacles: Bool,
  hat: Hat,
  cloth: Literal,
  skin: Literal,
  hair: Literal,
}

pub fn name_of(guest: Guest) -> Text { names[guest] }

// The multipliers only serve to keep neighbors from looking alike.
pub fn looks_of(guest: Guest) -> Looks {
  (row, column) = (grid.row_of(guest), grid.column_of(guest))
  has_gown = (row + column) % 2 == 0
  Looks {
    has_gown,
    has_mustache: not has_gown and guest % 5 < 3,
    has_spectacles: guest % 7 == 2 or guest % 11 == 1,
    hat: Hat.all[(column / 2 + row * 2 + row / 3) % 3 + if has_gown { 3 } else { 0 }],
    cloth: cloths[(column * 2 + row * 3) % cloths.size],
    skin: skins[(column + row * 2) % skins.size],
    hair: hairs[(column * 3 + row * 4) % hairs.size],
  }
}
