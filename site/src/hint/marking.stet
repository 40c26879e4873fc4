// Which of a hint's findings are circled on the stage, and what taking the hint does to the notes.
// The player may have marked some of those gaps by hand since the hint was given, rightly or not.
part of hint

pub spec fn is_about(findings: [Finding], gap: Gap) -> Bool {
  any finding in findings { finding.gap == gap }
}

pub spec fn is_wrong_at(gap: Gap, notes: Notes, secret: Holds) -> Bool {
  notes.mark_at(gap) == if secret.has(gap) { Mark.apart } else { Mark.held }
}

// The findings are true, and any wrong mark is on a gap that they're about.
pub spec fn are_enough(findings: [Finding], notes: Notes, secret: Holds) -> Bool {
  are_true(findings, secret) and every gap: Gap {
    is_about(findings, gap) or not is_wrong_at(gap, notes, secret)
  }
}

// No wrong mark is added, no right one is lost, and none is left wrong that the findings are about.
pub spec fn only_corrects(findings: [Finding], before: Notes, after: Notes, secret: Holds) -> Bool {
  every gap: Gap {
    was_wrong = is_wrong_at(gap, before, secret)
    was_right = before.mark_at(gap) != :blank and not was_wrong
    (if is_wrong_at(gap, after, secret) { was_wrong and not is_about(findings, gap) })
      and (if was_right { after.mark_at(gap) == before.mark_at(gap) })
  }
}

// Whether the notes say the opposite of the finding.
fn is_denied(finding: Finding, notes: Notes) -> Bool {
  notes.mark_at(finding.gap) == if finding.is_held { :apart } else { :held }
}

// What the player has still to mark. A cross is left out if the hint's handholds would fill the
// hands beside it anyway.
pub fn Hint.outstanding(self, notes: Notes) -> List<Finding> {
  // Nothing is circled but what the hint found, and the player hasn't yet marked.
  claim every finding in result {
    @findings.has(finding) and notes.mark_at(finding.gap) != finding.mark()
  }

  // A wrong mark is always circled, and so is a handhold that's still to be made.
  claim every finding in @findings {
    is_missing = @reason != :mistake and finding.is_held and not notes.holds.has(finding.gap)
    if is_denied(finding, notes) or is_missing { result.has(finding) }
  }

  // Something is circled for as long as any of its gaps is open, and nothing once all are settled.
  claim every finding in @findings {
    if @reason != :mistake and notes.is_open(finding.gap) { not result.is_empty() }
  }

  claim if are_settled(@findings, notes) { result.is_empty() }

  if @reason == :mistake {
    return @findings.filter(finding => is_denied(finding, notes))
  }

  joined = with_handholds(@findings, notes)

  // With nothing to rub out and no hands to join, the same gaps are open as before.
  prove if every finding in @findings {
    not is_denied(finding, notes) and finding.is_held == notes.holds.has(finding.gap)
  } {
    every gap: Gap { joined.is_open(gap) == notes.is_open(gap) }
  }

  @findings.filter(finding => {
    is_needed = finding.is_held or is_denied(finding, notes) or joined.is_open(finding.gap)
    is_needed and notes.mark_at(finding.gap) != finding.mark()
  })
}

// A hint is only worth showing while there's more of it to mark, and nothing else has changed.
pub fn Hint.outlasts(self, before: Notes, after: Notes, crowd: Crowd) -> Bool {
  claim result
    == (not @outstanding(after).is_empty() and every gap: Gap {
      if crowd.has_gap(gap) and before.mark_at(gap) != after.mark_at(gap) {
        is_about(@findings, gap)
      }
    })

  changed = crowd.gaps().filter(gap => before.mark_at(gap) != after.mark_at(gap))
  changed.all(gap => @findings.any(finding => finding.gap == gap))
    and not @outstanding(after).is_empty()
}

// The notes once the hint is taken.
pub fn Hint.taken(self, notes: Notes) -> Notes {
  claim every secret: Holds {
    if are_true(@findings, secret) { only_corrects(@findings, notes, result, secret) }
  }

  // Nothing changes that wasn't circled.
  claim every gap: Gap {
    result.mark_at(gap) == notes.mark_at(gap) or is_about(@outstanding(notes), gap)
  }

  // Each circle gets the mark that it shows, and a cross that wasn't circled has no need of one.
  claim every secret: Holds {
    if @reason != :mistake and are_enough(@findings, notes, secret) {
      (every finding in @outstanding(notes) { result.mark_at(finding.gap) == finding.mark() })
        and are_settled(@findings, result)
    }
  }

  if @reason == :mistake { return without_denials(@findings, notes) }
  (circled, joined) = (@outstanding(notes), with_handholds(@findings, notes))
  with_crosses(circled, joined)
}

pub spec fn are_settled(findings: [Finding], notes: Notes) -> Bool {
  every finding in findings {
    notes.holds.has(finding.gap) == finding.is_held and not notes.is_open(finding.gap)
  }
}

fn without_denials(findings: [Finding], notes: Notes) -> Notes {
  claim every gap: Gap {
    is_wrong = any finding in findings { finding.gap == gap and is_denied(finding, notes) }
    result.mark_at(gap) == if is_wrong { Mark.blank } else { notes.mark_at(gap) }
  }

  var marked = notes
  for at, finding in findings {
    invariant every gap: Gap {
      is_wrong = any i in 0..at { findings[i].gap == gap and is_denied(findings[i], notes) }
      marked.mark_at(gap) == if is_wrong { Mark.blank } else { notes.mark_at(gap) }
    }

    if is_denied(finding, notes) { marked.set(finding.gap, :blank) }
  }

  marked
}

// Wrong marks go first, since they may be taking up a hand.
fn with_handholds(findings: [Finding], notes: Notes) -> Notes {
  claim changes_only_what_it_must(findings, notes, result)
  claim every secret: Holds {
    if are_true(findings, secret) { only_corrects(findings, notes, result, secret) }
  }

  claim every secret: Holds {
    if are_enough(findings, notes, secret) { are_true(findings, result.holds) }
  }

  var marked = without_denials(findings, notes)
  for at, finding in findings {
    invariant every secret: Holds {
      if are_enough(findings, notes, secret) {
        marked.allows(secret) and every i in 0..at {
          if findings[i].is_held { marked.holds.has(findings[i].gap) }
        }
      }
    }

    if finding.is_held { marked.set(finding.gap, :held) }
  }

  marked
}

spec fn changes_only_what_it_must(findings: [Finding], before: Notes, after: Notes) -> Bool {
  every gap: Gap {
    after.mark_at(gap) == before.mark_at(gap) or any finding in findings {
      finding.gap == gap
        and (is_denied(finding, before) or (finding.is_held and not before.holds.has(gap)))
    }
  }
}

fn with_crosses(findings: [Finding], notes: Notes) -> Notes {
  claim every gap: Gap {
    is_crossed = findings.has(Finding { gap, is_held: false })
    result.mark_at(gap) == if is_crossed { Mark.apart } else { notes.mark_at(gap) }
  }

  var marked = notes
  for at, finding in findings {
    invariant every gap: Gap {
      is_crossed = findings[..at].has(Finding { gap, is_held: false })
      marked.mark_at(gap) == if is_crossed { Mark.apart } else { notes.mark_at(gap) }
    }

    if not finding.is_held { marked.set(finding.gap, :apart) }
  }

  marked
}
