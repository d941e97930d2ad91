// The review table, with a row for each product and a column for each allergen.
import browser
import fields
import icons { Icon }
import extra/data_table { Query }
import ../rules/allergens { Allergen }
import ../rules/plant { Id }
import ../rules/report { findings_csv }
import ../workspace
import ./evidence { Evidence }
import ./frame { Frame }
import ./notices { PausedNotice, UnreadNotice }
import ./signs { AllergenName, Legend, SignBadge }
import ./welcome { FirstSteps, SampleNotice }

pub data ProductRow { id: Id, name: Text }
pub ProductRow is fields.Fields

view ReviewScreen() at "/" in Frame {
  var opened: (Id, Allergen)? = none
  var query = Query {}
  var is_printing = false
  live rows = workspace.current.unpaused_products()
    .map(id => ProductRow { id, name: workspace.current.name(id) })
  live columns = [data_table.column("name", "Product")]
    + Allergen.all.map(it => data_table.column(it.name, it.label, has_data: false))

  // For paper, the table has one page with every row. The query keeps the screen's place meanwhile.
  live shown = if @is_printing {
    Query { ..@query, page: 1, page_size: @rows.size }
  } else {
    @query
  }

  live table =
    data_table.table(@rows, row => "{row.id}", @columns, @shown, on.query: @query = value)

  task follow_printing {
    loop {
      await Window.wait_for(["beforeprint"])
      @is_printing = true
      await Window.wait_for(["afterprint"])
      @is_printing = false
    }
  }

  <title>"Allergen Trail Highlighter"</title>
  <header>
    <hgroup>
      <h1>"Allergen review"</h1>
      <p>"What reaches each product, and how. Open any entry for the supplier's exact words."</p>
    </hgroup>
    <div class="row tools" hidden={@rows.is_empty()}>
      <div><data_table.Search table={@table} label="Find a product"/></div>
      <button on.click={download_findings()}>
        <Icon name={icons.download}/>"Download findings"
      </button>
    </div>
  </header>
  <div class="notices"><SampleNotice/><UnreadNotice/><PausedNotice/></div>
  if @rows.is_empty() {
    if workspace.paused_count == 0 { <FirstSteps/> }
    return
  }
  if @table.total is some(matching) and matching < @rows.size {
    <p class="search-note">
      "This shows {matching} of {@rows.size.with_noun("product", "products")}, from a search for “{@query.search}”."
    </p>
  }
  <data_table.Table table={@table} label="Allergen review" cards={false} class="matrix pin-first">
    view header(index, column) {
      if Allergen.from_name(column.field) is some(allergen) {
        <th scope="col">
          <a href="/trails?allergen={allergen.name}" data-tip="See its trail">
            <AllergenName allergen={allergen}/>
          </a>
        </th>
      } else {
        <data_table.Header table={@table} index={index} column={column}/>
      }
    }
    view cell(row, field) {
      review = workspace.reviews.get(row.id) else return
      if Allergen.from_name(field) is some(allergen) {
        signs = review.signs(allergen)
        <button
          class="plain entry"
          aria-label="{allergen.label} in {row.name}"
          aria-description={signs.map(sign => sign.label).join(", ")}
          on.click={@opened = (row.id, allergen)}
        >
          for sign in signs { <SignBadge sign={sign}/> }
        </button>
      } else {
        <strong>{row.name}</strong>
        <small class="standing-{review.standing().name}">{review.standing().label}</small>
      }
    }
  </data_table.Table>
  if needs_footer(@rows.size, @query) {
    <data_table.Footer table={@table} class="paging"/>
  }
  <Legend/>
  if @opened is some((product, allergen)) {
    <Evidence product={product} allergen={allergen} on.close={@opened = none}/>
  }
}

// The footer has the page buttons and "Rows per page". It stays when a larger page size has made
// room for every row, or there would be no way back to a smaller one.
fn needs_footer(rows: Size, query: Query) -> Bool {
  usual_page_size = Query {}.page_size
  rows > query.page_size or rows > usual_page_size
}

fn download_findings() {
  Files.download(
    File([findings_csv(workspace.current, workspace.reviews)], "allergen-findings.csv")
  )
}
