// One act's marks, as this tab has them. They live in what's saved, which other tabs change too.
import ./merge { Change, Misfit }
import ./programme { Act }
import ./progress
import ./puzzle { Puzzle }
import ./worksheet { Worksheet }

// `on.before_save` is given the marks that this tab is about to save. `on.outside_change` runs once
// another tab has changed them, whether this one heard at the time or found out by saving.
pub helper saved_marks(
  act: Act,
  puzzle: Puzzle,
  on.before_save: Worksheet,
  on.after_save,
  on.outside_change,
) {
  pub live sheet = progress.attempt_at(act).worksheet(puzzle)

  // The marks as this tab left them. It's none after a save that found others in their place, since
  // the result may not show that: both tabs may have made the same mark.
  var as_left: Worksheet? = @sheet

  task notice_other_tabs {
    run while @as_left != @sheet

    @as_left = @sheet
    on.outside_change()
  }

  pub fn save_edit(wanted: Worksheet, misfit: Misfit) {
    on.before_save(wanted)
    found = progress.save_edit(act, puzzle, Change { seen: @sheet, wanted, misfit })
    finish_save(found, wanted)
  }

  pub fn save_undo_or_redo(wanted: Worksheet, misfit: Misfit) {
    on.before_save(wanted)
    found = progress.save_undo_or_redo(act, puzzle, Change { seen: @sheet, wanted, misfit })
    finish_save(found, wanted)
  }

  fn finish_save(found: Worksheet, wanted: Worksheet) {
    @as_left = if @as_left == found { wanted } else { none }
    on.after_save()
  }
}
