// One statement, with its marks, its suggestions and its sign-off.
import icons { Icon }
import router
import ../rules/item_edits { remove_mark_and_its_leftovers }
import ../rules/lessons { Source }
import ../rules/plant { Id, Ingredient }
import ../rules/statement { Mark, Statement }
import ../rules/suggestions { Suggestion }
import ../rules/wording
import ../workspace
import ./highlighter { Highlighter }
import ./items { ask_to_delete }
import ./signs { ReadingBadge }
import ./statement_form { StatementForm }

var is_outline = false

pub view Reader(id: Id, ingredient: Ingredient) {
  live suggestions: List<Suggestion> = workspace.suggested.get(id) else []

  statement = ingredient.statement

  <article class="reader">
    <header class="row">
      <hgroup>
        <h2>{workspace.current.name(id)} <ReadingBadge id={id}/></h2>
        <p class="origin">{origin(id, ingredient)}</p>
      </hgroup>
      <div class="segmented end" role="group" aria-label="Layout">
        <button aria-pressed={not @is_outline} on.click={@is_outline = false}>"As written"</button>
        <button aria-pressed={@is_outline} on.click={@is_outline = true}>"Outline"</button>
      </div>
      <Tools id={id}/>
    </header>
    if not wording.brackets_pair_up(statement.text) {
      <p class="alert warning">"The brackets don't pair up. Was the whole statement pasted?"</p>
    }
    <Highlighter
      key={statement.text}
      statement={statement}
      suggested={@suggestions.map(it => it.mark)}
      is_outline={@is_outline}
      on.mark={workspace.change_statement(id, it => it.add_mark(value))}
    />
    <SignOff id={id} is_read={statement.is_read} open={@suggestions.size}/>
    <div class="lists">
      <Suggestions id={id} statement={statement} suggestions={@suggestions}/>
      <Marks id={id} statement={statement}/>
    </div>
  </article>
}

view Tools(id: Id) {
  var is_editing = false

  name = workspace.current.name(id)

  <button
    class="ghost icon"
    aria-label="Edit {name}"
    data-tip="Edit, or paste new wording"
    on.click={@is_editing = true}
  >
    <Icon name={icons.pencil}/>
  </button>
  <button
    class="ghost icon"
    aria-label="Delete {name}"
    data-tip="Delete this ingredient"
    on.click={delete(id)}
  >
    <Icon name={icons.trash_2}/>
  </button>
  if @is_editing { <StatementForm id={id} on.close={@is_editing = false}/> }
}

action delete(id: Id) {
  skip if running

  if await ask_to_delete(id) { router.replace("/statements") }
}

fn origin(id: Id, ingredient: Ingredient) -> Text {
  holders = workspace.current.names(workspace.current.holders(id))
  use = if holders.is_empty() { "Not in any recipe yet" } else { "Goes into {holders.join(", ")}" }
  if ingredient.supplier.is_empty() { use } else { "{ingredient.supplier} · {use}" }
}

view SignOff(id: Id, is_read: Bool, open: Int) {
  <div class="sign-off row">
    <p role="status">
      if open > 0 {
        "Answer {open.with_noun("suggestion", "suggestions")} before this counts as read."
      } else if is_read {
        "You've read this statement."
      } else {
        "Suggestions can miss things, so read every word."
      }
    </p>
    <button
      class="end"
      class.primary={not is_read}
      disabled={open > 0 and not is_read}
      on.click={workspace.change_statement(id, it => it.set_read(not is_read))}
    >
      if is_read { "Mark as unread" } else { "Mark as read" }
    </button>
    if is_read and open == 0 {
      if workspace.to_read.first() is some(next) {
        <a class="button primary" href="/statements/{next}">"Read the next"</a>
      } else {
        <a class="button primary" href="/">"See the review"</a>
      }
    }
  </div>
}

view Suggestions(id: Id, statement: Statement, suggestions: List<Suggestion>) {
  <section class="suggestions" tabindex="-1">
    <h3>"Suggestions"</h3>
    if suggestions.is_empty() { <p class="muted">"There are none to answer."</p> }
    <ul>
      for suggestion in suggestions key row_key(suggestion.mark) {
        <li>
          <Phrase statement={statement} mark={suggestion.mark}>
            " · {reason(suggestion.source)}"
          </Phrase>
          <Answers id={id} phrase={statement.phrase(suggestion.mark.span)} mark={suggestion.mark}/>
        </li>
      }
    </ul>
    if not statement.dismissed.is_empty() {
      <button class="link" on.click={workspace.change_statement(id, it => it.restore_dismissed())}>
        "Bring back {statement.dismissed.size} dismissed"
      </button>
    }
  </section>
}

// The suggested certainty always comes first, so the same spot in each row accepts what's offered.
view Answers(id: Id, phrase: Str, mark: Mark) {
  other = Mark { ..mark, certainty: mark.certainty.other() }

  <div class="answers">
    <span class="muted" aria-hidden="true">"Accept as"</span>
    <button
      class="small"
      aria-label="Accept {phrase}: {mark.label()}"
      on.click={workspace.change_statement(id, it => it.accept(mark, mark.certainty))}
    >
      {mark.certainty.label}
    </button>
    <button
      class="small ghost instead"
      aria-label="Accept {phrase} as {other.label()} instead"
      on.click={workspace.change_statement(id, it => it.accept(mark, other.certainty))}
    >
      {other.certainty.label}
    </button>
    <button
      class="small ghost"
      aria-label="Dismiss {phrase}: {mark.label()}"
      on.click={workspace.change_statement(id, it => it.dismiss(mark))}
    >
      "Dismiss"
    </button>
  </div>
}

fn reason(source: Source) -> Text {
  match source {
    :common_word => "a common word"
    :mark_in(id) => "marked in {workspace.current.name(id)}"
    :old_mark(:own_wording) => "marked in the old wording"
    :old_mark(:other_ingredient(id)) => if workspace.current.items.has(id) {
      "marked in the old wording of {workspace.current.name(id)}"
    } else {
      "marked in an ingredient that was deleted"
    }
  }
}

view Marks(id: Id, statement: Statement) {
  <section class="marks" tabindex="-1">
    <h3>"Your marks"</h3>
    if statement.marks.is_empty() { <p class="muted">"Nothing is marked."</p> }
    <ul>
      // Each × goes with its mark, so the rest of a double click can't press it for the next one.
      for mark in statement.marks.sorted_by(it => it.span.start) key row_key(mark) {
        <li>
          <Phrase statement={statement} mark={mark}/>
          <button
            class="small ghost icon"
            aria-label="Remove {statement.phrase(mark.span)}: {mark.label()}"
            on.click={workspace.change(
              plant => remove_mark_and_its_leftovers(edit plant, id, mark)
            )}
          >
            <Icon name={icons.x}/>
          </button>
        </li>
      }
    </ul>
  </section>
}

view Phrase(statement: Statement, mark: Mark, children: view()) {
  <div class="phrase" style.--hue={mark.allergen.hue}>
    <q>{statement.phrase(mark.span)}</q>
    <small><b>{mark.label()}</b>children()</small>
  </div>
}

fn row_key(mark: Mark) -> Text { "{mark.span.start} {mark.span.end} {mark.label()}" }
