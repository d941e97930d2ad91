// One product on the Labels screen.
import icons { Icon }
import ../rules/allergens { Allergen }
import ../rules/approving { can_be_approved }
import ../rules/label { Difference }
import ../rules/label_check { Check, Verdict }
import ../rules/overview { cause_of }
import ../rules/plant { Id }
import ../workspace
import ./approval { ApprovalLine, Changes }
import ./declarations { Declarations, quoted }
import ./items { address_of }
import ./label_form { ask_to_remove_label }
import ./signs { AllergenName, Signs }

pub view LabelCard(check: Check, on.open: Allergen, on.edit, on.approve) {
  name = workspace.current.name(check.product)
  verdict = check.verdict()
  edit_words = if check.label is none { "Enter the label" } else { "Edit the label" }

  <article id="pack-{check.product}" class="pack pack-{verdict.name}" aria-label={name}>
    <div class="about">
      <div class="row">
        <h2>{name}</h2>
        <span class="badge outcome {tone(verdict)}">{verdict.label}</span>
      </div>
      if check.label is some(label) { <Declarations declared={label.declared}/> }
      <ApprovalLine check={check}/>
    </div>
    <div class="details">
      for allergen in Allergen.all {
        difference = check.difference(allergen) else continue
        <DifferenceRow
          check={check}
          allergen={allergen}
          difference={difference}
          on.open={on.open(allergen)}
        />
      }
      if check.label is not none and not check.gaps.is_empty() { <Gaps ids={check.gaps}/> }
      <Changes check={check}/>
    </div>
    <div class="row tools">
      if can_be_approved(check) {
        <button class="small" aria-label="Approve {name}" on.click={on.approve()}>
          <Icon name={icons.check}/>"Approve"
        </button>
      }
      <button class="small" aria-label="{edit_words} of {name}" on.click={on.edit()}>
        <Icon name={icons.pencil}/>{edit_words}
      </button>
      if check.label is not none {
        <button
          class="ghost icon small"
          aria-label="Remove the label of {name}"
          data-tip="Remove the label"
          on.click={await ask_to_remove_label(check.product)}
        >
          <Icon name={icons.trash_2}/>
        </button>
      }
    </div>
  </article>
}

table tone(verdict: Verdict) -> Literal {
  :undeclared    => "danger"
  :unconfirmed   => "warning"
  :no_label      => ""
  :over_declared => "hue-1"
  :matches       => "success"
}

view DifferenceRow(check: Check, allergen: Allergen, difference: Difference, on.open) {
  signs = check.entries[allergen]
  needs = "Needs {quoted(check.needed(allergen))}, declares {quoted(check.declared(allergen))}"

  <button
    class="plain difference"
    aria-label="{allergen.label} in {workspace.current.name(check.product)}"
    aria-description="{difference.label}. {signs.map(sign => sign.label).join(", ")}. {needs}"
    on.click={on.open()}
  >
    <span class="row">
      <span class="finding">
        <AllergenName allergen={allergen}/>" "
        <b class.danger={difference.is_undeclared}>{difference.label}</b>
      </span>
      <Signs signs={signs}/>
    </span>
    <span class="needs">{needs}</span>
    <Icon name={icons.chevron_right}/>
  </button>
}

view Gaps(ids: [Id]) {
  <div class="gaps">
    <h3>"The review is incomplete"</h3>
    <ul>
      for id in ids {
        <li>
          <a href={address_of(id)}>{workspace.current.name(id)}</a>
          ": {cause_of(workspace.current, id).label}"
        </li>
      }
    </ul>
  </div>
}
