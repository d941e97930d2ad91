// Draws a supplier's words, with their highlights.
import markup
import ../rules/statement { Mark }
import ../rules/typesetting { Piece, Run, typeset }

pub view Quotation(
  text: Str,
  marks: List<Mark>,
  suggested: List<Mark> = [],
  is_outline: Bool = false,
  piece: view(Piece) = view(it) { {it.text} },
  ...blockquote,
) {
  live lines = typeset(text, marks, suggested, is_outline)

  <blockquote class="quotation" ...>
    for at, line in @lines key at {
      <div class="line" style.--depth={line.depth}>
        for run in line.runs key run.span.start {
          <Highlight run={run}>
            for it in run.pieces key it.span.start { piece(it) }
          </Highlight>
          for tag_at, mark in run.ending() key tag_at { <Tag mark={mark}/> }
        }
      </div>
    }
  </blockquote>
}

view Highlight(run: Run, children: view()) {
  if run.strongest() is some(mark) {
    <mark class="mark-{mark.certainty.name}" style.--hue={mark.allergen.hue}>children()</mark>
  } else if run.suggested.first() is some(mark) {
    <span class="suggested" style.--hue={mark.allergen.hue}>children()</span>
  } else {
    children()
  }
}

// The style sheet draws a tag's words, so that copying the statement gives only the supplier's.
view Tag(mark: Mark) {
  words = if mark.certainty == :definite {
    "{mark.allergen.label}"
  } else {
    "{mark.allergen.label}?"
  }

  <span
    class="tag"
    style.--hue={mark.allergen.hue}
    data-words={markup.attribute_text(words)}
  ></span>
}
