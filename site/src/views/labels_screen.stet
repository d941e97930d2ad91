// Each product's label and its verdict, with the most urgent first.
import browser
import icons { Icon }
import ../rules/allergens { Allergen }
import ../rules/label_check { Check }
import ../rules/label_report { labels_csv }
import ../rules/plant { Id }
import ../workspace
import ./approval { ApprovalForm }
import ./evidence { Evidence }
import ./frame { Frame }
import ./label_card { LabelCard }
import ./label_form { LabelForm }
import ./notices { PausedNotice, label_warning }
import ./signs { Legend }

view LabelsScreen() at "/labels" in Frame {
  var opened: (Id, Allergen)? = none
  var editing: Id? = none
  var approving: Check? = none

  <title>"Labels · Allergen Trail"</title>
  <header>
    <hgroup>
      <h1>"Labels"</h1>
      <p>
        "What each pack declares, against what reaches it. This compares the 14 groups only, and not how a pack words them."
      </p>
    </hgroup>
    <div class="row tools" hidden={workspace.checks.is_empty()}>
      <button on.click={download_labels()}><Icon name={icons.download}/>"Download labels"</button>
    </div>
  </header>
  if label_warning() is some(warning) { <p class="alert danger">{warning}</p> }
  <PausedNotice/>
  if not workspace.checks.is_empty() {
    <div class="packs">
      for check in workspace.checks {
        <LabelCard
          check={check}
          on.open={@opened = (check.product, value)}
          on.edit={@editing = check.product}
          on.approve={@approving = check}
        />
      }
    </div>
    <Legend/>
  } else if workspace.paused_count == 0 {
    <p class="empty">
      <span>"Labels belong to products, so " <a href="/recipes">"add a product"</a> " first."</span>
    </p>
  }

  // The dialogs aren't in the cards, which move whenever another tab changes a verdict.
  if @editing is some(product) {
    <LabelForm product={product} on.close={@editing = none}/>
  }
  if @approving is some(seen) {
    <ApprovalForm key={seen.product} seen={seen} on.close={@approving = none}/>
  }
  if @opened is some((product, allergen)) {
    <Evidence product={product} allergen={allergen} on.close={@opened = none}/>
  }
}

fn download_labels() {
  Files.download(File([labels_csv(workspace.current, workspace.checks)], "allergen-labels.csv"))
}
