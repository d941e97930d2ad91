// The list of statements, beside the one that's being read.
import icons { Icon }
import router
import text_search
import ../rules/plant { Id }
import ../workspace
import ./frame { Frame }
import ./reader { Reader }
import ./signs { ReadingBadge }
import ./statement_form { StatementForm }

view Shelf(children: view()) in Frame {
  var is_pasting = false

  <header>
    <hgroup>
      <h1>"Supplier statements"</h1>
      <p>"Highlight each allergen, then mark the statement as read."</p>
    </hgroup>
    <button on.click={@is_pasting = true}>
      <Icon name={icons.clipboard_paste}/>"Paste a statement"
    </button>
  </header>
  <div class="shelf">
    if not workspace.ingredients.is_empty() { <StatementList/> }
    children()
  </div>
  if @is_pasting { <StatementForm on.close={@is_pasting = false}/> }
}

view StatementList() {
  var search = ""
  live listed =
    workspace.ingredients.filter(id => text_search.contains(searched_text(id), @search.trim()))

  <nav aria-label="Statements">
    <input
      type="search"
      aria-label="Search statements"
      placeholder="Search names and wording"
      value={edit @search}
    />
    <ul>
      for id in @listed {
        <li>
          <a
            href="/statements/{id}"
            aria-current={if router.segments().last() == "{id}" { "page" }}
          >
            <div>
              <strong>{workspace.current.name(id)}</strong>
              <small>{workspace.current.ingredient(id)?.supplier else ""}</small>
            </div>
            <ReadingBadge id={id}/>
          </a>
        </li>
      }
    </ul>
    if @listed.is_empty() { <p class="muted">"No statement has those words."</p> }
  </nav>
}

fn searched_text(id: Id) -> Text {
  ingredient = workspace.current.ingredient(id) else return ""
  "{workspace.current.name(id)}\n{ingredient.supplier}\n{ingredient.statement.text}"
}

view FirstStatement() at "/statements" in Shelf {
  live first = workspace.to_read.first() else workspace.ingredients.first()

  task open_first {
    restart on @first

    if @first is some(id) { router.replace("/statements/{id}") }
  }

  <title>"Statements · Allergen Trail"</title>
  if @first is none {
    <p class="empty">"There are no statements yet. Paste one from a supplier's specification."</p>
  }
}

view StatementScreen(id: Id) at "/statements/{id}" in Shelf {
  <title>"{workspace.current.name(id)} · Allergen Trail"</title>
  if workspace.current.ingredient(id) is some(ingredient) {
    <Reader id={id} ingredient={ingredient}/>
  } else {
    <p class="empty">"That statement isn't here any more."</p>
  }
}
