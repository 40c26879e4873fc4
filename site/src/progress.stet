// The player's work on every act, which is kept in the browser.
import json { Json }
import storage
import ./attempt { Attempt, Supposition }
import ./merge { Change }
import ./programme { Act }
import ./puzzle { Puzzle }
import ./trial { Trial }
import ./worksheet { Worksheet, letter_count }

data Progress { attempts: Map<Text, Attempt> = Map(), latest_act: Text = "" }
Progress is Json

// Reading the whole type first keeps it among the saved types that `stet check` watches over.
fn read_progress(text: Str) -> Progress? { json.try_decode<Progress>(text) else salvage(text) }

// Each act is read by itself, so that one which is damaged doesn't take the others with it.
fn salvage(text: Str) -> Progress? {
  doc = json.parse_with(text, json.Options { allow_duplicates: true }) catch _ { return none }
  var progress = Progress { latest_act: doc.at("latest_act").as_text() else "" }
  for member in try doc.at("attempts").as_object() {
    progress.attempts[member.name] = salvage_attempt(member.value) else continue
  }

  progress
}

// So is each of an act's suppositions.
fn salvage_attempt(saved: json.Node) -> Attempt? {
  var rest = List<Text>()
  for member in try saved.as_object() {
    if member.name != "suppositions" {
      rest.push("{json.quote(member.name)}:{member.value.json()}")
    }
  }

  var attempt = try json.try_decode<Attempt>("\{{rest.join(",")}}")
  for letter in 0..letter_count {
    place = saved.at("suppositions").item(letter)
    attempt.suppositions[letter] = place.decode<Supposition>() catch _ { continue }
  }

  attempt
}

live saved = storage.slot("progress", Progress {}, from_text: read_progress)

// The act that was last worked on when the page opened. It stays put while other tabs move on.
pub var opening_act = Act.from_id(@saved.value.latest_act) else programme.first_act

pub fn attempt_at(act: Act) -> Attempt { @saved.value.attempts.get(act.id()) else Attempt {} }

// Each save is made on the newest attempt, which this tab may not have heard of. Otherwise it could
// rub out another tab's marks, or give back calls that it has used. This one and the next return
// the marks that they found there.
pub fn save_edit(act: Act, puzzle: Puzzle, change: Change) -> Worksheet {
  @saved.change(progress => {
    edit attempt = progress.work_on(act)
    found = attempt.worksheet(puzzle)
    attempt = merge.after_edit(attempt, change, puzzle)
    found
  })
}

pub fn save_undo_or_redo(act: Act, puzzle: Puzzle, change: Change) -> Worksheet {
  @saved.change(progress => {
    edit attempt = progress.work_on(act)
    found = attempt.worksheet(puzzle)
    attempt = merge.after_undo_or_redo(attempt, change, puzzle)
    found
  })
}

// Returns whether the player may now see the trial.
pub fn save_call(act: Act, puzzle: Puzzle, trial: Trial) -> Bool {
  @saved.change(progress => progress.work_on(act).call(trial, puzzle))
}

fn Progress.work_on(edit self, act: Act) -> edit Attempt {
  @latest_act = act.id()
  @attempts.get_or_insert(act.id(), Attempt {})
}
