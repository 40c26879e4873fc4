// The question that Clear asks.
import widgets/dialog
import ./editor { editor }

pub helper clearing(marking: editor) {
  pub live is_asking = ask.running

  pub action ask() {
    restart if running

    if not marking.can_clear { return }
    going = if marking.sheet.is_supposing() {
      "handhold, cross and supposition"
    } else {
      "handhold and cross"
    }

    is_sure = await dialog.confirm(
      "Rub out {marking.mark_count.with_noun("mark", "marks")}?",
      detail: "Every {going} in this act will go. The trials stay in your notebook.",
      accept: "Rub them out",
      decline: "Keep my marks",
      is_destructive: true,
    )

    if is_sure { marking.clear() }
  }

  // If the question is open, it's asked again with the new count, or goes if nothing is left.
  pub fn recount() {
    if @is_asking { ask() }
  }
}
