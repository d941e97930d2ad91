import calls { CallError }
import widgets/dialog
import ./rules/approving
import ./rules/item_edits
import ./rules/plant { Plant }
import ./rules/revision
import ./views/frame { Frame }
import ./views/labels_screen
import ./views/recipes_screen
import ./views/review_screen
import ./views/statements_screen
import ./views/trails_screen

// An item takes its allergens with it, so no handler deletes one without a yes.
claim before Plant.remove(_, _) { dialog.confirm returned true }

// No screen revises or deletes except by the rules that keep other statements' suggestions open.
claim never uses revision.revised except [item_edits.revise_statement]
claim never uses Plant.remove except [item_edits.delete_item]

// No screen records an approval except by the rule that checks it.
claim never uses Plant.set_approval except [approving.approve]

view NoSuchScreen(error: CallError) at else in Frame {
  <title>"Not found · Allergen Trail"</title>
  <div class="empty"><h1>{error.message}</h1><a href="/">"Go to the review"</a></div>
}
