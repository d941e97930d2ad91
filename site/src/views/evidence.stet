// What's behind one entry of the table: the suppliers' words, and their routes to the product.
import icons { Icon }
import widgets/dialog
import ../rules/allergens { Allergen }
import ../rules/overview { cause_of }
import ../rules/plant { Id }
import ../rules/review { Finding, Sign }
import ../rules/routes { Route, recipes_first }
import ../rules/trace { upstream }
import ../workspace
import ./items { address_of }
import ./quotation { Quotation }
import ./signs { AllergenName, KindIcon, SignBadge }

const routes_at_a_time = 5

pub view Evidence(product: Id, allergen: Allergen, on.close) {
  review = workspace.reviews.get(product) else return
  signs = review.signs(allergen)

  <dialog.Sheet
    side={:right}
    class="evidence"
    aria-labelledby="evidence-title"
    on.close={on.close()}
  >
    <header class="row">
      <hgroup>
        <h2 id="evidence-title">
          <AllergenName allergen={allergen}/>" in {workspace.current.name(product)}"
        </h2>
        <p class="verdict">{signs.map(sign => sign.label).join(" · ")}</p>
      </hgroup>
      <button class="ghost icon end" aria-label="Close" on.click={on.close()}>
        <Icon name={icons.x}/>
      </button>
    </header>
    for source, findings in review.by_source(allergen) {
      <section class="cited">
        <Byline id={source}>
          for sign in Sign.all if findings.any(it => it.sign() == sign) { <SignBadge sign={sign}/> }
        </Byline>
        <SuppliersWords id={source} findings={findings}/>
        <Routes source={source} product={product}/>
      </section>
    }
    if not review.gaps.is_empty() {
      <p class="alert warning">"This review is incomplete until these have been dealt with."</p>
      for id in review.gaps { <Gap id={id} product={product}/> }
    }
    if signs.has(:clear) { <AllThatWasRead product={product} allergen={allergen}/> }
  </dialog.Sheet>
}

view Gap(id: Id, product: Id) {
  <section class="gap">
    <Byline id={id}>
      <span class="badge warning">{cause_of(workspace.current, id).label}</span>
    </Byline>
    <SuppliersWords id={id}/>
    if id != product { <Routes source={id} product={product}/> }
  </section>
}

view AllThatWasRead(product: Id, allergen: Allergen) {
  <p>
    "Every statement that reaches this product has been read, and none is marked for {allergen.label.lower_ascii()}."
  </p>
  for id in upstream(workspace.current, product, true).keys()
      if workspace.current.kind(id) == :ingredient {
    <section class="checked"><Byline id={id}/><SuppliersWords id={id}/></section>
  }
}

view Byline(id: Id, children: view()) {
  <div class="row">
    <h3><a href={address_of(id)}>{workspace.current.name(id)}</a></h3>
    <span class="muted">{workspace.current.ingredient(id)?.supplier else ""}</span>
    <span class="row end">children()</span>
  </div>
}

view SuppliersWords(id: Id, findings: List<Finding> = []) {
  statement = workspace.current.statement(id) else return

  <Quotation text={statement.text} marks={findings.map(it => it.mark)}/>
}

view Routes(source: Id, product: Id) {
  var shown = routes_at_a_time
  live routes = recipes_first(workspace.current, source, product, @shown + 1)

  for at, route in @routes if at < @shown key at { <Stops route={route}/> }
  if @routes.size > @shown {
    <button class="link" on.click={@shown += routes_at_a_time}>"Show more routes"</button>
  }
}

view Stops(route: Route) {
  <ol
    class="route by-{route.way.name}"
    aria-label={if route.way == :oil { "Through shared oil" } else { "Through recipes" }}
  >
    for id in route.stops {
      <li><KindIcon kind={workspace.current.kind(id)}/>{workspace.current.name(id)}</li>
    }
  </ol>
}
