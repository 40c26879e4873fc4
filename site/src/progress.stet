// The player's work on every act, which is kept in the browser.
import json { Json }
import storage
import ./attempt { Attempt }
import ./programme { Act }

data Progress { attempts: Map<Text, Attempt> = Map(), latest_act: Text = "" }
Progress is Json

// This goes up whenever another tab saves something.
pub var outside_changes = 0

live saved = storage.slot("progress", Progress {}, on.outside_change: @outside_changes += 1)

// The act that was last worked on when the page opened. It stays put while other tabs move on.
pub var opening_act = Act.from_id(@saved.value.latest_act) else programme.first_act

pub fn attempt_at(act: Act) -> Attempt { @saved.value.attempts.get(act.id()) else Attempt {} }

pub fn save(act: Act, attempt: Attempt) {
  @saved.change(progress => {
    progress.attempts[act.id()] = copy attempt
    progress.latest_act = act.id()
  })
}
