// Lets someone select a phrase, by pointer, finger or keys, and mark it with an allergen.
import icons { Icon }
import widgets/list_keys
import widgets/toasts
import ../rules/allergens { Allergen, Certainty }
import ../rules/statement { Mark, Span, Statement }
import ../rules/wording
import ./quotation { Quotation }

// The word where a selection began, and the one that it has been stretched to.
data Selection { anchor: Size, head: Size }

fn Selection.first(self) -> Size { min(@anchor, @head) }
fn Selection.last(self) -> Size { max(@anchor, @head) }

// A selection is only good for one wording, so give this view the statement's text as its key.
pub view Highlighter(statement: Statement, suggested: List<Mark>, is_outline: Bool, on.mark: Mark) {
  var selection: Selection? = none
  var is_dragging = false
  var chosen_certainty: Certainty? = none

  live words = wording.words(statement.text)
  live span = @selection.map(it => Span {
    start: @words[it.first()].span.start,
    end: @words[it.last()].span.end,
  })

  live is_hedged =
    @selection is some(it) and @words[it.first()..=it.last()].all(word => word.is_hedged)
  live certainty: Certainty = @chosen_certainty else if @is_hedged { :possible } else { :definite }

  // The button may be let go anywhere, even in another window.
  task end_drag {
    run while @is_dragging

    await Window.wait_for(["pointerup", "pointercancel", "blur"])
    @is_dragging = false
  }

  fn select(word: Size, extends: Bool) {
    if extends and @selection is some(selection) {
      @selection = Selection { ..selection, head: word }
    } else {
      @selection = Selection { anchor: word, head: word }
      @chosen_certainty = none
    }
  }

  fn begin_drag(word: Size, pointer: PointerEvent) {
    // A finger may only be scrolling, so it selects by a tap.
    if pointer.touch or pointer.button != 0 { return }
    select(word, pointer.shift)
    @is_dragging = true
  }

  fn press(key: KeyEvent) {
    move = list_keys.move_for(key.key, :row) else return
    word = list_keys.item_after(move, @selection?.head, @words.size, :stop, _ => true) else return
    key.prevent_default()
    select(word, key.shift)
    Window.scroll_into_view("word-{word}")
  }

  fn widen(before: Int, after: Int) {
    current = @selection else return
    @selection = Selection { anchor: current.first() - before, head: current.last() + after }
  }

  fn mark_as(allergen: Allergen) {
    mark = Mark { span: @span else return, allergen, certainty: @certainty }
    definite = Mark { ..mark, certainty: :definite }
    if mark != definite and statement.marks.has(definite) {
      toasts.show("That's already marked “{definite.label()}”. Remove that mark first.")
    }

    on.mark(mark)
    Window.focus("wording")
  }

  <div class="highlighter" on.keydown.escape={@selection = none}>
    <Quotation
      id="wording"
      class="wording"
      tabindex="0"
      role="application"
      aria-label="Statement"
      aria-describedby="selected"
      text={statement.text}
      marks={statement.marks}
      suggested={suggested}
      is_outline={is_outline}
      on.keydown={press(event)}
    >
      view piece(it) {
        is_selected = @span is some(span) and span.includes(it.span)
        if it.word is some(word) {
          <span
            id="word-{word}"
            class="word"
            class.selected={is_selected}
            on.pointerdown={begin_drag(word, event)}
            on.pointerenter={if @is_dragging { select(word, true) }}
            on.pointerup={if event.touch { select(word, false) }}
          >
            {it.text}
          </span>
        } else {
          <span class.selected={is_selected}>{it.text}</span>
        }
      }
    </Quotation>
    <div class="tray">
      <div class="row">
        <p id="selected" aria-live="polite">
          if @span is some(span) {
            <q>{statement.phrase(span)}</q>
          } else {
            "Click a word or drag across a phrase, then pick its allergen. Shift and the arrow keys work too."
          }
        </p>
        if @selection is some(selection) {
          <button
            class="ghost small"
            aria-label="Add the word before"
            disabled={selection.first() == 0}
            on.click={widen(1, 0)}
          >
            <Icon name={icons.arrow_left}/>"Word"
          </button>
          <button
            class="ghost small"
            aria-label="Add the word after"
            disabled={selection.last() == @words.size - 1}
            on.click={widen(0, 1)}
          >
            "Word"<Icon name={icons.arrow_right}/>
          </button>
          <div class="segmented" role="group" aria-label="Certainty">
            for choice in Certainty.all {
              <button aria-pressed={choice == @certainty} on.click={@chosen_certainty = choice}>
                {choice.label}
              </button>
            }
          </div>
        }
      </div>
      <div class="pens" role="group" aria-label="Highlighters">
        for allergen in Allergen.all {
          <button
            class="pen"
            style.--hue={allergen.hue}
            disabled={@span is none}
            on.click={mark_as(allergen)}
          >
            {allergen.label}
          </button>
        }
      </div>
    </div>
  </div>
}
