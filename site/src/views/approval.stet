// Approving a label, and what's said of it afterwards.
import locale
import time
import widgets/dialog
import ../rules/approving { approval_state, changes_since_approval }
import ../rules/label_check { Check }
import ../rules/names { is_a_name }
import ../workspace
import ./declarations { Declarations, quoted }
import ./signs { AllergenName, Signs }

// `seen` is the product as it was when she began, which is all that she can approve.
pub view ApprovalForm(seen: Check, on.close) {
  var product_name: Text = workspace.current.name(seen.product)
  var name = ""

  fn finish() {
    if not is_a_name(@name) { return }
    now = Clock.now()
    if workspace.approve(seen, @name, locale.local_date(now) else time.date(now)) { on.close() }
  }

  label = seen.label else return

  <dialog.Dialog aria-labelledby="approval-title" on.close={on.close()}>
    <h2 id="approval-title">"Approve the label of {@product_name}"</h2>
    <form on.submit={finish()}>
      <Declarations declared={label.declared}/>
      <p class="muted">
        "Its verdict is “{seen.verdict().label}”. This records your name, today's date, the label and the signs of all 14 entries, in place of any earlier approval."
      </p>
      <label>"Your name" <input autofocus autocomplete="name" value={edit @name}/></label>
      <footer>
        <button type="button" on.click={on.close()}>"Cancel"</button>
        <button class="primary" disabled={not is_a_name(@name)}>"Approve"</button>
      </footer>
    </form>
  </dialog.Dialog>
}

pub view ApprovalLine(check: Check) {
  approval = check.label?.approval else return
  state = approval_state(check)

  <p class="approval">
    <b class="badge" class.success={state == :approved} class.warning={state == :changed}>
      {state.label}
    </b>
    if state == :changed { " Last signed" }
    " by {approval.name} on {locale.date(approval.date)}"
  </p>
}

pub view Changes(check: Check) {
  changes = changes_since_approval(check)

  if changes.is_empty() { return }

  <div class="changes">
    <h3>"What differs from the approval"</h3>
    <ul>
      for at, change in changes key at {
        <li>
          match change {
            :declaration(allergen, was, now) => {
              <AllergenName allergen={allergen}/>" was declared {quoted(was)} and is {quoted(now)}"
            }
            :signs(allergen, was, now) => {
              <AllergenName allergen={allergen}/>
              " was "
              <Signs signs={was}/>
              " and is "
              <Signs signs={now}/>
            }
          }
        </li>
      }
    </ul>
  </div>
}
