// A supplier's exact words, and what the reader has made of them.
import json { Json }
import ./allergens { Allergen, Certainty }
import ./leftovers { Leftover }
import ./plant { Id }

// A stretch of a statement's text, in bytes.
pub data Span is Json { start: Size, end: Size }

pub fn Span.overlaps(self, other: Span) -> Bool {
  // The claims about phrases all rest on this one.
  claim if @start < @end and other.start < other.end {
    result == (max(@start, other.start) < min(@end, other.end))
  }

  @start < other.end and other.start < @end
}

pub fn Span.includes(self, other: Span) -> Bool { @start <= other.start and other.end <= @end }

// Whether this is one or more whole characters of the text.
pub fn Span.is_phrase_of(self, text: Str) -> Bool {
  @start < @end <= text.size and text.is_boundary(@start) and text.is_boundary(@end)
}

pub data Mark is Json { span: Span, allergen: Allergen, certainty: Certainty }

pub fn Mark.label(self) -> Text { "{@certainty.label} {@allergen.label.lower_ascii()}" }

pub type Statement {
  pub readonly text: Text,
  pub readonly marks: List<Mark>,
  // The suggestions that the reader has turned down.
  pub readonly dismissed: List<Mark>,
  pub readonly is_read: Bool,
  // The suggestions that have outlasted their marks.
  pub readonly leftovers: List<Leftover>,
}
  // Every mark is on words that the supplier wrote.
  claim every mark in @marks { mark.span.is_phrase_of(@text) }
  claim every it in @leftovers { it.mark.span.is_phrase_of(@text) }

pub fn Statement.new(text: Str) -> Statement {
  claim result.text == text and not result.is_read
  claim result.marks.is_empty() and result.dismissed.is_empty() and result.leftovers.is_empty()

  Statement { text, marks: [], dismissed: [], is_read: false, leftovers: [] }
}

pub fn Statement.phrase(self, span: Span) -> Str { @text[span.start..span.end] }

// A definite mark takes the place of a possible one for the same phrase and allergen, but not the
// other way round.
pub fn Statement.add_mark(edit self, mark: Mark) {
  require mark.span.is_phrase_of(@text)
  claim @marks.has(mark) or @marks.has(Mark { ..mark, certainty: :definite })
  claim every kept in old @marks {
    if kept.certainty == :definite { @marks.has(kept) }
  }

  claim every kept in old @marks {
    @marks.has(kept) or mark == Mark { ..kept, certainty: :definite }
  }

  claim every it in @marks { it == mark or (old @marks).has(it) }
  claim self == Statement { ..old self, marks: @marks }

  if @marks.has(Mark { ..mark, certainty: :definite }) { return }
  @remove_mark(Mark { ..mark, certainty: :possible })
  @marks.push(mark)
}

pub fn Statement.remove_mark(edit self, mark: Mark) {
  claim every it: Mark { @marks.has(it) == (it != mark and (old @marks).has(it)) }
  claim self == Statement { ..old self, marks: @marks }

  @marks.retain(other => other != mark)
}

pub fn Statement.dismiss(edit self, suggested: Mark) {
  claim every it: Mark {
    @dismissed.has(it) == (it == suggested or (old @dismissed).has(it))
  }

  claim self == Statement { ..old self, dismissed: @dismissed }

  @dismissed.push(suggested)
}

// A possible mark doesn't answer "Contains", so accepting that as "May contain" dismisses it too.
pub fn Statement.accept(edit self, suggested: Mark, certainty: Certainty) {
  require suggested.span.is_phrase_of(@text)
  spec chosen = Mark { ..suggested, certainty }
  spec is_weakened = suggested.certainty == :definite and certainty == :possible
  claim @marks.has(chosen) or (old @marks).has(Mark { ..chosen, certainty: :definite })
  claim every it in @marks { it == chosen or (old @marks).has(it) }
  claim every kept in old @marks {
    @marks.has(kept)
      or (kept.certainty == :possible and chosen == Mark { ..kept, certainty: :definite })
  }

  claim every it: Mark {
    @dismissed.has(it) == ((is_weakened and it == suggested) or (old @dismissed).has(it))
  }

  claim self == Statement { ..old self, marks: @marks, dismissed: @dismissed }

  @add_mark(Mark { ..suggested, certainty })
  if suggested.certainty == :definite and certainty == :possible { @dismiss(suggested) }
}

pub fn Statement.restore_dismissed(edit self) {
  claim self == Statement { ..old self, dismissed: [] }

  @dismissed.clear()
}

pub fn Statement.set_read(edit self, is_read: Bool) {
  claim self == Statement { ..old self, is_read }

  @is_read = is_read
}

// All of it that the reader entered for this ingredient.
pub fn Statement.as_entered(self) -> Statement {
  Statement { ..self, leftovers: @leftovers.filter(it => it.left_by == :own_wording) }
}

pub fn Statement.add_leftovers(edit self, added: [Leftover]) {
  require every it in added { it.mark.span.is_phrase_of(@text) }
  claim every it: Leftover {
    @leftovers.has(it) == (added.has(it) or (old @leftovers).has(it))
  }

  claim self == Statement { ..old self, leftovers: @leftovers }
  claim if (every it in added { it.left_by != :own_wording }) {
    @as_entered() == (old self).as_entered()
  }

  for it in added {
    if not @leftovers.has(it) { @leftovers.push(it) }
  }
}

// Drops what that ingredient left on the words of these marks, whatever its certainty.
pub fn Statement.take_back(edit self, ingredient: Id, marks: [Mark]) {
  claim every it in old @leftovers {
    it.left_by == :other_ingredient(ingredient) or @leftovers.has(it)
  }

  claim @as_entered() == (old self).as_entered()

  var kept = List<Leftover>()
  for it in @leftovers {
    is_taken_back = it.left_by == :other_ingredient(ingredient)
      and marks.any(mark => mark.span == it.mark.span and mark.allergen == it.mark.allergen)
    if not is_taken_back { kept.push(it) }
  }

  @leftovers = kept
}

// Saves and backups list a statement's own leftovers apart from the others, as `recalled`.
data SavedStatement {
  text: Text,
  marks: List<Mark>,
  dismissed: List<Mark>,
  is_read: Bool,
  recalled: List<Mark> = [],
  leftovers: List<SavedLeftover> = [],
}

pub SavedStatement is Json

data SavedLeftover { mark: Mark, taught_by: Id }
pub SavedLeftover is Json

pub Statement is StandIn {
  fn stand_in(self) -> SavedStatement {
    var saved = SavedStatement {
      text: @text,
      marks: @marks,
      dismissed: @dismissed,
      is_read: @is_read,
    }

    for it in @leftovers {
      match it.left_by {
        :own_wording => saved.recalled.push(it.mark)
        :other_ingredient(taught_by) =>
          saved.leftovers.push(SavedLeftover { mark: it.mark, taught_by })
      }
    }

    saved
  }

  fn from_stand_in(take saved: SavedStatement) -> Statement? {
    SavedStatement { text, marks, dismissed, is_read, recalled, leftovers: others } = take saved
    leftovers = recalled.map(mark => Leftover { mark, left_by: :own_wording })
      + others.map(it => Leftover { mark: it.mark, left_by: :other_ingredient(it.taught_by) })
    if not marks.all(mark => mark.span.is_phrase_of(text)) { return none }
    if not leftovers.all(it => it.mark.span.is_phrase_of(text)) { return none }
    Statement { text, marks, dismissed, is_read, leftovers }
  }
}
