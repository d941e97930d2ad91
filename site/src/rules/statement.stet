// A supplier's exact words, and what the reader has made of them.
import json { Json }
import ./allergens { Allergen, Certainty }
import ./plant { Id }

// A stretch of a statement's text, in bytes.
pub data Span is Json { start: Size, end: Size }

pub fn Span.overlaps(self, other: Span) -> Bool {
  // The claims about phrases all rest on this one.
  claim if @start < @end and other.start < other.end {
    result == (max(@start, other.start) < min(@end, other.end))
  }

  @start < other.end and other.start < @end
}

pub fn Span.includes(self, other: Span) -> Bool { @start <= other.start and other.end <= @end }

// Whether this is one or more whole characters of the text.
pub fn Span.is_phrase_of(self, text: Str) -> Bool {
  @start < @end <= text.size and text.is_boundary(@start) and text.is_boundary(@end)
}

pub data Mark is Json { span: Span, allergen: Allergen, certainty: Certainty }

pub fn Mark.label(self) -> Text { "{@certainty.label} {@allergen.label.lower_ascii()}" }

// What a mark in another ingredient suggested, before that ingredient was revised or deleted.
pub data Leftover is Json { mark: Mark, taught_by: Id }

pub type Statement {
  pub readonly text: Text,
  pub readonly marks: List<Mark>,
  // The suggestions that the reader has turned down.
  pub readonly dismissed: List<Mark>,
  pub readonly is_read: Bool,
  // What the marks on the last wording suggest for this one.
  pub readonly recalled: List<Mark> = [],
  pub readonly leftovers: List<Leftover> = [],
}
  // Every mark is on words that the supplier wrote.
  claim every mark in @marks { mark.span.is_phrase_of(@text) }
  claim every mark in @recalled { mark.span.is_phrase_of(@text) }
  claim every it in @leftovers { it.mark.span.is_phrase_of(@text) }

pub Statement is Json

pub fn Statement.new(text: Str, recalled: [Mark] = []) -> Statement {
  require every mark in recalled { mark.span.is_phrase_of(text) }
  claim result.text == text and not result.is_read
  claim result.marks.is_empty() and result.dismissed.is_empty() and result.recalled == recalled

  Statement { text, marks: [], dismissed: [], is_read: false, recalled }
}

pub fn Statement.phrase(self, span: Span) -> Str { @text[span.start..span.end] }

// A definite mark takes the place of a possible one for the same phrase and allergen, but not the
// other way round.
pub fn Statement.add_mark(edit self, mark: Mark) {
  require mark.span.is_phrase_of(@text)
  claim @marks.has(mark) or @marks.has(Mark { ..mark, certainty: :definite })
  claim every kept in old @marks {
    if kept.certainty == :definite { @marks.has(kept) }
  }

  claim every kept in old @marks {
    @marks.has(kept) or mark == Mark { ..kept, certainty: :definite }
  }

  claim every it in @marks { it == mark or (old @marks).has(it) }
  claim @text == old @text and @dismissed == old @dismissed and @is_read == old @is_read
  claim @recalled == old @recalled and @leftovers == old @leftovers

  if @marks.has(Mark { ..mark, certainty: :definite }) { return }
  @remove_mark(Mark { ..mark, certainty: :possible })
  @marks.push(mark)
}

pub fn Statement.remove_mark(edit self, mark: Mark) {
  claim every it: Mark { @marks.has(it) == (it != mark and (old @marks).has(it)) }
  claim @text == old @text and @dismissed == old @dismissed and @is_read == old @is_read
  claim @recalled == old @recalled and @leftovers == old @leftovers

  @marks.retain(other => other != mark)
}

pub fn Statement.dismiss(edit self, suggested: Mark) {
  claim every it: Mark {
    @dismissed.has(it) == (it == suggested or (old @dismissed).has(it))
  }

  claim @text == old @text and @marks == old @marks and @is_read == old @is_read
  claim @recalled == old @recalled and @leftovers == old @leftovers

  @dismissed.push(suggested)
}

// A possible mark doesn't answer "Contains", so accepting that as "May contain" dismisses it too.
pub fn Statement.accept(edit self, suggested: Mark, certainty: Certainty) {
  require suggested.span.is_phrase_of(@text)
  spec chosen = Mark { ..suggested, certainty }
  spec is_weakened = suggested.certainty == :definite and certainty == :possible
  claim @marks.has(chosen) or (old @marks).has(Mark { ..chosen, certainty: :definite })
  claim every it in @marks { it == chosen or (old @marks).has(it) }
  claim every kept in old @marks {
    @marks.has(kept)
      or (kept.certainty == :possible and chosen == Mark { ..kept, certainty: :definite })
  }

  claim every it: Mark {
    @dismissed.has(it) == ((is_weakened and it == suggested) or (old @dismissed).has(it))
  }

  claim @text == old @text and @is_read == old @is_read
  claim @recalled == old @recalled and @leftovers == old @leftovers

  @add_mark(Mark { ..suggested, certainty })
  if suggested.certainty == :definite and certainty == :possible { @dismiss(suggested) }
}

pub fn Statement.restore_dismissed(edit self) {
  claim @dismissed.is_empty()
  claim @text == old @text and @marks == old @marks and @is_read == old @is_read
  claim @recalled == old @recalled and @leftovers == old @leftovers

  @dismissed.clear()
}

pub fn Statement.set_read(edit self, is_read: Bool) {
  claim @is_read == is_read
  claim @text == old @text and @marks == old @marks and @dismissed == old @dismissed
  claim @recalled == old @recalled and @leftovers == old @leftovers

  @is_read = is_read
}

// All of it that the reader entered for this ingredient.
pub fn Statement.as_entered(self) -> Statement { Statement { ..self, leftovers: [] } }

pub fn Statement.add_leftovers(edit self, added: [Leftover]) {
  require every it in added { it.mark.span.is_phrase_of(@text) }
  claim every it: Leftover {
    @leftovers.has(it) == (added.has(it) or (old @leftovers).has(it))
  }

  claim @as_entered() == (old self).as_entered()

  for it in added {
    if not @leftovers.has(it) { @leftovers.push(it) }
  }
}

// Drops what that ingredient left on the words of these marks, whatever its certainty.
pub fn Statement.take_back(edit self, taught_by: Id, marks: [Mark]) {
  claim every it in old @leftovers { it.taught_by == taught_by or @leftovers.has(it) }
  claim @as_entered() == (old self).as_entered()

  @leftovers.retain(it => {
    it.taught_by != taught_by
      or not marks.any(mark => mark.span == it.mark.span and mark.allergen == it.mark.allergen)
  })
}
