# Allergen Trail Highlighter

This page is for a snack maker's quality lead. She highlights the allergens in her suppliers' ingredient statements, and the page follows each one through seasonings and shared frying oil to the finished snacks. It then checks each pack's label against what it found. There's no server, and the work is saved in the browser.

## Run it

    stet run --watch    # serves the page at http://127.0.0.1:8080
    stet prove          # proves the claims
    stet test           # runs the tests
    stet release        # writes the site to site/dist

To publish it, serve site/dist at the top of a site, with index.html for any path that isn't a file.

## An example

The page opens on an invented sample, with one statement left for you to read.

1. On **Review**, Barbecue popcorn says "Review incomplete". Click "Read Smoke flavor".
2. **Statements** shows the supplier's words, with six suggestions. Accept barley, anchovies and whey as "Contains", and yeast extract and mustard as "May contain". Dismiss butter, since it's cocoa butter. Click "Mark as read", and then "See the review".
3. Barbecue popcorn now says "Contains" under Milk, Gluten and Fish. Click its Fish entry to see "anchovies" in the supplier's words, and the route Smoke flavor → Barbecue rub → Barbecue popcorn. Close that.
4. On **Recipes & oil**, type "Barbecue popcorn" in Main fryer's "Add…" field, and press Enter. On **Trails**, choose Fish. It now reaches Nacho triangles, Sea salt chips and Party mix, each as "Oil". Click Undo.
5. On **Labels**, Barbecue popcorn says "Undeclared allergen", with Gluten, Mustard and Fish "Missing". Click its "Edit the label", choose "Contains" for Gluten and Fish and "May contain" for Mustard, and save. It now says "Matches". Click its "Approve", type your name, and click "Approve" again. It says "Approved".

For your own plant, choose "Start from nothing" in the ⋯ menu, which also has backups. Paste each statement, and mark whatever isn't suggested: select the phrase, choose "Contains" or "May contain", and pick its allergen. "Outline" unfolds nested brackets. Then add your seasonings, products and fryers.

## The rules

Each rule is given once, as either proved or only tested. A proof covers every plant, and routes of any length, but it's about what the page works out. That the page finishes without an error, draws the result, and makes the right change at each click is only tested.

### Review and Trails

The allergens are the 14 of EU and UK labeling, and wheat goes under Gluten. Oil carries everything in a product, including its seasoning, and a product that uses two fryers links them. For a snack that's seasoned after frying, put a plain product in the fryer, and make the snack from that and the seasoning.

These are proved of every product that isn't paused, in [promises.stet](site/src/rules/promises.stet):

- **Unread is never clear.** While an unread statement or an empty recipe can reach a product, even if only through oil, it's clear of nothing, and its review is called incomplete. Otherwise an entry says "Clear" exactly when no mark for that allergen can reach it.
- **Oil is kept distinct from ingredients.** "Contains" and "May contain" need a route made of recipes alone, and an ingredient that has such a route is never reported as mere contact.
- **Possible never weakens definite.** An entry shows every sign that applies, so a definite mark that reaches a product shows as definite, whatever else is marked.
- **Every finding cites a phrase** that's marked with that allergen and that certainty, in an ingredient that has a real route to the product.

These are only tested:

- An entry opens the supplier's exact words and every route that they take, by recipes and by oil. The findings download as CSV.
- Review never hides a product without saying so. When it's in pages, it says how many products match, and has buttons for the rest. Its printout has every product that matches the search, in the table's order. If that leaves some out, it gives the search, and says how many of the unpaused products it shows.
- Trails maps all that one allergen touches. Its printout lists every box, with its whole name, its signs or phrases, and what it leads to. The map is printed too if it fits on the sheet.

### Marks and suggestions

Suggestions come from your own marks and a short English vocabulary, and aren't findings until you accept them. A statement that was read says "Check again" while it has one to answer.

These are proved, in [statement.stet](site/src/rules/statement.stet), [suggestions.stet](site/src/rules/suggestions.stet) and [doubt_promises.stet](site/src/rules/doubt_promises.stet):

- **Every mark lies within its statement's text.** Adding or removing one removes no other, except that "Contains" replaces "May contain" for the same words and allergen.
- **No suggestion is left out.** Wherever a statement has a word from the vocabulary, or a phrase that's marked anywhere, it has been answered, or a suggestion of that allergen is open there and is at least as certain. Nothing that has been answered is suggested.
- **An unanswered suggestion counts as unread.** Its statement doesn't say "Read", and no product that it reaches is clear of anything.
- **A "Contains" mark answers a suggestion of either certainty,** but a "May contain" mark never answers "Contains".
- **Accepting** answers a suggestion with whichever certainty you choose. It marks those words as you would by hand, and a "Contains" that you accept as "May contain" is dismissed too. Nothing else is marked or dismissed, and no "Contains" mark is removed or weakened.
- **Dismissing** changes no mark, and answers nothing outside its phrase, for another allergen or of the other certainty. So where "Contains" is dismissed, any "May contain" that's called for is asked, then or later, and some phrases have to be dismissed twice.

Those rules, and the ones on revising below, rely on jobs that are only tested: splitting a statement into words, ignoring case and plurals, telling where a precaution begins and ends, and passing the suggestions on to the table. These are only tested too:

- Nothing else is suggested, except that a word is also found where a hyphen at a line's end or an invisible character breaks it, or a number is stuck to it, and "E 220" is E220. Its halves count too, so "pea- nuts" suggests both peanut and tree nuts.
- A click or a double click on a mark's × removes that mark alone.
- Accepting "Contains" as "May contain" is one change for Undo. Bringing back the dismissed asks about "Contains" again, but just removing that mark doesn't.

### Precautions

Precautionary wording decides which certainty is suggested, and which is first offered for a selected phrase. It never changes a mark that you've made. All of this is only tested:

- A precaution begins at wording such as "may contain", "shared line", "plant that" or "plant which". "Facility", "factory", "equipment" and "not suitable" always begin one.
- It ends with its sentence or the bracket that it began in, or at a semicolon, "contains" or "ingredients". The dots of "e.g." and "i.e." don't end it, but those of any other abbreviation do. Nor does "contains" end it straight after "that" or "which". There may be no punctuation within "that contains" or "plant that". Wide punctuation, such as （ ） and 。, counts as the ordinary kind.
- One line break counts as a space after a comma or a colon, or before a small letter. If a precaution's line ends with a colon, the bullets (-, * or •) straight after it belong to it. Any other line break ends it, as does any blank line.
- A phrase that's marked inside a precaution is suggested with that mark's certainty in other precautions, and as "Contains" outside them. One that's marked outside a precaution is suggested with that mark's certainty outside them, and as "May contain" inside them.

### Revising and deleting

These are proved, in [revision.stet](site/src/rules/revision.stet), [item_edits.stet](site/src/rules/item_edits.stet), [deletion_promises.stet](site/src/rules/deletion_promises.stet) and [plant.stet](site/src/rules/plant.stet):

- **Adding or changing an item** changes nothing that was entered for another.
- **Revising a statement** makes it unread, and drops its dismissals. If a marked phrase is written at least as often as before, in any order, a copy of it keeps that allergen and is at least as certain. Every mark that's kept was on the same words before, apart from case, accents and punctuation. Whatever the old marks would suggest in the new wording has to be answered, so if a marked "May contain filberts" becomes "Salt, filberts", it asks whether that's now "Contains".
- **Deleting an item** keeps every other statement's words and marks, and the other members of every recipe and fryer. Only the routes through that item are lost, except that a paused product that was made only for it stops using its fryers. Delete always asks first, given that pages behave as Stet's model of them says.
- **Revising or deleting one item settles nothing in another's statement.** Whatever was called for there and not answered still is, on the same words and with the same certainty. No screen revises or deletes in any other way.

These are only tested:

- In new wording, a marked ingredient is looked for among the ingredients first, and a marked precaution among the precautions.
- A suggestion that has outlasted its mark is saved and backed up. It follows its words through its own statement's revisions, with the certainty of the new wording, until you answer it or those words go. It's asked again if you take your answer back. It isn't made in statements that you paste later.
- Removing a mark by its ×, or undoing it, takes back what it suggested. The × also takes back what that ingredient's earlier wordings left in other statements for the same phrase and allergen, but never what another ingredient left.

### Recipes, fryers and names

It's proved, in [plant.stet](site/src/rules/plant.stet), that adding a member to a recipe or a fryer takes none out, and that taking one out leaves all the others.

These are only tested:

- In an "Add…" field, Enter adds the first match. A whole name, in any case, is listed first, and if it's a member's, Enter adds nothing until you choose a match.
- Typing in that field never takes a member out. Its own × does, by pointer or by keyboard, without asking.
- Each item needs a name of its own. A name with nothing visible in it is blank, for an item or an approver.

### Labels

A label declares "Contains", "May contain" or nothing for each allergen, and one that declares nothing isn't the same as no label. An entry with the sign "Contains" needs "Contains", and any other with "Oil", "May" or "Oil?" needs "May contain".

| Difference | Needed | Declared |
|-|-|-|
| Missing | either | nothing |
| Too weak | "Contains" | "May contain" |
| Too strong | "May contain" | "Contains" |
| Not needed | nothing, since the entry is Clear | either |

The last two are never said while the review is incomplete. Each product then has one of five verdicts:

1. **Undeclared allergen** means that something is Missing or Too weak, even in an incomplete review.
2. **Can't confirm yet** means that nothing is, but the review is incomplete.
3. **No label** means that none has been entered. That raises no alarm, whatever is in the product.
4. **Over-declared** means that the only differences are Too strong or Not needed.
5. **Matches** means that there are no differences.

These are proved, in [label_check.stet](site/src/rules/label_check.stet), [label_promises.stet](site/src/rules/label_promises.stet) and [approving.stet](site/src/rules/approving.stet):

- **Each difference and each verdict** is given just as above.
- **No label passes on a gap, or if it falls short.** None Matches, is Over-declared or is Approved while an unread statement or an empty recipe can reach its product. If it omits a marked allergen that can reach the product, or doesn't say "Contains" for a definite one that comes by recipes, its verdict is "Undeclared allergen", and it isn't Approved, whatever approval is saved.
- **Approving** succeeds exactly when the label Matches or is Over-declared, the name isn't blank, the product isn't paused, and the label, its approval, the entries and what's incomplete are as they were when you began. It records the name, the date, the label and the signs of all 14 entries, in place of any earlier approval, and changes nothing else. No screen records an approval in any other way, though a backup brings its own.
- **A product is Approved exactly when** its review is complete, and its label and signs are as recorded, even if they were different for a while. Names and routes aren't part of that. Otherwise a product with an approval says "Changed since approval".
- **Changing a label keeps its approval on record.** Removing it, or deleting its product, removes both. No other change to an item touches a label.
- **Labels change no finding.** Entering, approving or removing one changes no statement, recipe, fryer or other label. Given the same open suggestions, the same phrases reach each product in the same way, whatever the labels are.

These are only tested:

- Labels change no suggestion, no route and nothing in the findings' CSV.
- The dialog approves what you were shown, with the day on your device. The proof refuses a name of spaces and Unicode's ignorable characters, and tests cover the other invisible ones.
- Products are listed in the order of the verdicts above, and then as they were added. One that has changed since approval lists what differs, apart from Clear turning to "?".
- On every screen, the link to Labels counts the products that have an undeclared allergen or have changed since approval, each once.
- Labels prints whole, and downloads as CSV with a row for each product and allergen. There, "Declared" is "Nothing" where a label declares nothing and empty where there's no label, and "Needed" is "Not known yet" for a "?".

### Pausing

You can pause a product that's out of season. A product is *being made* if it isn't paused, or if it goes into one that isn't, directly or through other products.

These are proved, in [pause_promises.stet](site/src/rules/pause_promises.stet) and [overview.stet](site/src/rules/overview.stet):

- **Every unpaused product gets a review and a verdict, and no paused one does,** even if it's still being made.
- **A product that isn't being made doesn't use its fryers.** It passes no allergen to an unpaused product, and links no fryers.
- **Pausing cuts no route that's still in use.** Every route by recipes stays. So does a route through oil, if all its products are still being made.
- **Pausing and resuming change nothing that was entered,** nor which marks the wording calls for. One after the other, they give back the very same plant.

These are only tested:

- A paused product says "Paused" on its card, and wherever a recipe or a fryer lists it. Its card says so if it's still being made. It can be renamed, changed or deleted, and its statements have the same suggestions and still have to be read.
- It's left out of Review, Trails and Labels, their downloads and printouts, and the count. It's still named where a route or a trail passes through it, or its empty recipe holds a review back. Review and Labels say how many they leave out, on the screen and in print.
- A resumed product is back in its old place, and is judged by the plant as it is now. No product starts out paused.

### Saving and Undo

All of this is only tested:

- Every change, including a pause or a resume, is saved, and is one step for Undo. The last 100 can be undone, until the page is reloaded or another tab makes a change.
- A dialog won't save over an item or a label that another tab has changed since it opened.
- If the browser can't save, or the statement form has unsaved typing, you're asked before you leave.
- Older saves and backups open, with no labels or pauses if they're from before those. One with an invisible name opens too, and its approval stands.
- A save or a backup is refused if a mark is outside its text, a recipe is circular or has a wrong member, or something that isn't a product has a label or is paused. So is one with an approval that has no name, lacks an entry, or is for a label that falls short of its recorded signs. A backup is also refused if an item's name is empty, all spaces or used twice, or a statement has no words.
- If saved work is refused, every screen says so and offers it as a download, until a change is saved in its place.

## Limits

- **"Clear" is only as good as your reading.** The page knows nothing of contact other than shared oil, and it takes the oil to have been changed as soon as a product stops being made.
- **Labels are compared by the 14 groups only,** and not by how a pack words them.
- A plural is found only if it just adds "s". The vocabulary misses words such as "wholewheat", "kamut" and "SO2". It doesn't understand "cocoa butter" or "gluten-free", so dismiss those.
- **The page can misjudge a precaution, so check each certainty** against the supplier's words, and accept the other one if it's wrong.
  - A precaution runs on past a bar or a dash, so "May contain nuts | Allergens: milk" suggests only "May contain" for milk. So does "not suitable for vegans: made with milk".
  - One ends early, and "Contains" is suggested, where a line in capitals wraps in mid-phrase, and after "that also contains", "the following ingredients:", "0.5%" or a bullet that ends with a period or a semicolon.
  - "Traces of filberts cannot be excluded" isn't known for a precaution, so marking that as "May contain" suggests only "May contain" for "Sugar, filberts".
- Where a phrase is written twice, which copy keeps a mark through a revision is a guess, so check it as you read the new wording.
- Enter in an empty "Add…" field adds the first option.
- A paused part of a mix raises no alarm of its own, though it's still fried. The dialog for deleting the mix doesn't say that the part then leaves its fryers.
- Trails warns of unread statements, but not of missing recipes. Neither it nor the downloads say how many products are paused.
- An approval isn't a signature, since anyone can type a name, or edit one in a backup.
- A backup whose id counter was set by hand may open, and take no new items.
- Typing in the statement form is lost if another tab deletes that ingredient.
- Once there's a label, every screen traces every product for the count. With 200 ingredients, marking a phrase takes about 0.07 s with 60 products, and 0.35 s with 480.
- Stet's pages are experimental, and this one has been tried only in Chromium.

## The code

The page is written in Stet, in `site/src`. `rules` has plain functions with no vars or views, `workspace.stet` has the state, and `views` has the screens. Tests sit beside the file that they test, or are named for a subject, as `saving.tests` is. `test_helpers` has the page tests' shared steps, their ways to read the page back, the sample's ids and some old saves. `stet accept` records the saved types in `saved/`, so run it when you change one. `app.tests` runs the example above.

Generated plants, some with products paused, are compared with slow models of [the review](site/src/rules/model.tests) and [the labels](site/src/rules/label_model.tests). That covers the suggestions, the badges, the drawn table and labels, the phrases that an entry opens, and both downloads. The map's signs and the lists of routes have models too, but are read from the page only for fixed plants. Printouts of generated plants are compared with their screens, by the print styles at the paper's width, and aren't split into sheets. Generated statements test revisions and precautions. The rest has example tests.

The page uses Stet's look, data_table, undo, uploads, icons, dialog, toasts, menus, tooltips, shortcuts and combobox's list and keys. It leaves these parts that might have fitted:

- **MultiSelect** takes a member out at a Backspace in its empty field, and its remove buttons are reached by Left and not by Tab. A recipe has its look, with a plain field and ordinary buttons.
- **Combobox** closes its list at an Enter that picks nothing, so that field has combobox's `choices` and `Listbox` under it.
- **data_table** isn't used for Labels, where each product is a card with lists of its own, in one fixed order and with no pages. Nor is it for a trail's list, which is only ever on paper.
- **zoomable** starts with the whole picture in its frame, where a large map's names would be too small. The map scrolls instead.
- **tree_view** and **code_view** work by rows or lines, but a statement, even as an outline, needs a selection that runs across its words.
- **diff_view** would need the old wording to be kept. A revised statement is read again in full.
- **tabs** aren't used, since each screen has an address, and **panes** aren't, since the statement list has to stack above the reader on a phone.
