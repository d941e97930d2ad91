# Allergen Trail Highlighter

A page for a snack maker's quality lead. She highlights the allergens in her suppliers' ingredient statements, and the page follows each one through seasonings and shared frying oil to the finished snacks. There's no server, and the work is saved in the browser. It opens on an invented sample, with one statement left for you to read.

1. **Statements.** Paste a supplier's words. Select a phrase, choose "Contains" or "May contain", and pick its allergen. Accept each suggestion with either certainty, or dismiss it, and mark the statement as read. "Outline" unfolds nested brackets.
2. **Recipes & oil.** Say what goes into each seasoning and product, and which products share a fryer. In their fields, Enter adds the first match. A whole name, in any case, is listed first, and if it's a member's, Enter adds nothing until you choose a match. Typing there never takes a member out. Its own × does, by pointer or by keyboard, without asking, and that can be undone. Pause a product that's out of season, and resume it later.
3. **Review.** Open any entry for the supplier's exact words and every route that they take. Whenever the table is in pages, it says how many products match, and has buttons for the rest. The findings download as CSV. A printout has every product that matches the search, in the table's order, whichever page is on the screen. If the search leaves some out, the printout gives the search, and says how many of all the unpaused products it shows.
4. **Trails.** See a map of all that one allergen touches. A printout lists every box, with its whole name, its signs or phrases, and what it leads to. It has the map too, if that fits on the sheet.
5. **Labels.** Enter what each pack declares, see where that differs from the review, and approve it. **This compares the 14 groups only, and not how a pack words them.**

The last 100 changes can be undone, until the page is reloaded or another tab makes one. A dialog won't save over an item or a label that another tab has changed since it opened. The ⋯ menu has backups, and starts an empty plant. If the browser can't save, or the statement form has unsaved typing, you're asked before you leave. Typing is still lost if another tab deletes the ingredient that you're editing.

It's written in Stet, whose pages are experimental, and it has been tried only in Chromium.

    stet run --watch    # serves the page
    stet prove          # proves the claims
    stet test           # runs the tests
    stet release        # writes the site to site/dist

Serve that folder at the top of a site, with index.html for any path that isn't a file.

## The rules, and what's proved

Each proof covers every plant, and routes of any length. The proofs are about what the page works out. That it finishes without an error, draws the result, and makes the right change at each click is only tested.

A product is [being made](#what-pausing-does) if it isn't paused, or goes into one that isn't. Only those products use their fryers, since the page takes the oil to have been changed. A paused product has no entries or verdict, so the rules about those don't cover it.

### The table ([promises.stet](site/src/rules/promises.stet))

- **Unread is never clear.** No product is called clear while an unread ingredient or a missing recipe can reach it, even if only through oil, and its review is called incomplete. No product is clear of an allergen whose mark can reach it. If all that reaches it is read, has its recipe and has no mark for an allergen, that entry does say "Clear".
- **Oil is kept distinct from ingredients.** "Contains" and "May contain" need a route made of recipes alone, and an ingredient that has such a route is never reported as mere contact.
- **Possible never weakens definite.** A definite mark that reaches a product shows as definite, whatever else is marked.
- **Every finding cites a phrase** that's marked with that allergen and that certainty, in an ingredient that has a real route to the product.

Writing the CSV is only tested.

### Suggestions ([suggestions.stet](site/src/rules/suggestions.stet), [item_edits.stet](site/src/rules/item_edits.stet), [doubt_promises.stet](site/src/rules/doubt_promises.stet))

- **None is left out.** Wherever a statement has a word from the vocabulary, or a phrase that's marked anywhere, it has been answered, or a suggestion of that allergen is open there and is at least as certain. Nothing that has been answered is suggested.
- **An unanswered suggestion counts as unread.** Its statement doesn't say "Read", and no product that it reaches is called clear of anything.
- **Revising or deleting one item settles nothing in another's statement.** Whatever was called for there and not answered still is, on the same words and with the same certainty, so that statement doesn't say "Read". No screen revises or deletes in any other way. It's only tested that such a suggestion [follows its own statement's revisions](#how-long-a-suggestion-lasts), that a × takes it back, and that it isn't made in later statements.
- **A possible mark never answers a definite suggestion.** A "Contains" mark answers both.
- **Dismissing one certainty never answers the other.** Where "Contains" is dismissed, a "May contain" that the vocabulary or a mark calls for is asked, at once or whenever it arises, however old the dismissal is. So some phrases have to be dismissed twice.

These rules, and the one on revising below, rely on jobs that are only tested: splitting a statement into words, ignoring case and plurals, and telling where a precaution begins and ends. It's also only tested that a broken word is found and its suggestion kept, that nothing else is suggested, and that the page passes the suggestions on to the table.

### Changes ([statement.stet](site/src/rules/statement.stet), [plant.stet](site/src/rules/plant.stet), [revision.stet](site/src/rules/revision.stet))

- **Marks.** Every mark lies within its statement's text. Removing one removes no other. Adding one removes no other either, except that "Contains" replaces "May contain" for the same words and allergen.
- **Dismissing** changes no mark, and answers nothing outside its phrase or for another allergen.
- **Accepting** a suggestion answers it, with whichever certainty you choose. It marks those words as you would by hand, and a "Contains" that you accept as "May contain" is dismissed too. Nothing else is marked or dismissed.
- **No answer to a suggestion removes or weakens a "Contains" mark.**
- **Adding a member** to a recipe or a fryer takes none out, and taking one out leaves all the others. That a field's keys can only add, and which match Enter adds, is only tested.
- **Deleting an item** keeps every other statement's words and marks, and the other members of every recipe and fryer. Only the routes through that item are lost, with one exception: a paused product that was made only for it stops using its fryers. Delete always asks first, given that pages behave as Stet's model of them says.
- **Adding or changing an item** changes nothing that was entered for another.
- **Revising a statement** makes it unread, and drops its dismissals. If a marked phrase is written at least as often as before, in any order, a copy of it keeps that allergen and is at least as certain. Every mark that's kept was on the same words before, apart from case, accents and punctuation. Whatever the old marks would suggest in the new wording has to be answered, so if a marked "May contain filberts" becomes "Salt, filberts", it asks whether that's now "Contains".

Where a phrase is written twice, which copy keeps a mark is a guess that's only tested, so check it as you read the new wording. That an unanswered question outlasts a second revision is only tested.

### Labels ([label_promises.stet](site/src/rules/label_promises.stet), [label_check.stet](site/src/rules/label_check.stet), [approving.stet](site/src/rules/approving.stet))

- **No label passes on a gap.** None Matches, is Over-declared or is Approved while an unread statement, one that says "Check again" or a missing recipe can reach its product.
- **A label that falls short always raises the alarm.** It falls short if it omits a marked allergen that can reach the product, or doesn't say "Contains" for a definite one that comes by recipes. The verdict is then "Undeclared allergen", and it isn't Approved, whatever approval is saved. A product with no label raises no alarm, whatever is in it.
- **Each difference and each verdict** is given just when [the rules below](#how-a-label-is-checked) say, and every product that isn't paused gets a verdict.
- **A product is Approved exactly when** its review is complete, and its label and all 14 entries are as recorded.
- **Approving** succeeds exactly when the label Matches or is Over-declared, the name isn't blank, the product isn't paused, and the label, its approval, the entries and what's incomplete are as they were when you began. It records that label and those signs, and changes nothing else. The name has a character that isn't a space or one of Unicode's ignorable ones, and the other invisible ones are only tested. No screen records an approval in any other way, though a backup brings its own.
- **Labels change no finding.** Entering, approving or removing one changes no statement, recipe, fryer or other label. Given the same open suggestions, the same phrases reach each product in the same way, whatever the labels are. That the suggestions, the routes and the findings' CSV stay the same is only tested.
- **Changing a label keeps its approval on record.** Removing it, or deleting its product, removes both. No other change to an item touches a label.

The order of the list, the count, what's listed as changed, the date, the CSV and the printout are only tested. So is that the dialog passes on what you were shown.

### Pausing ([pause_promises.stet](site/src/rules/pause_promises.stet), [production.stet](site/src/rules/production.stet))

- **Pausing and then resuming gives back the very same plant,** from which every entry, verdict and approval is worked out.
- **Neither changes** a statement, a mark, a recipe, a fryer's list, a label or a recorded approval, or which marks the wording calls for. That the suggestions on show stay the same is only tested.
- **A product that isn't being made** passes no allergen to an unpaused product, and links no fryers.
- **Pausing cuts no route that's still in use.** Every route by recipes stays. So does a route through oil, if all its products are still being made.
- **Every unpaused product gets a review and a verdict, and no paused one does,** even if it's still being made.

It's only tested that the screens, the trails, the downloads, the printouts and the count leave paused products out, and that the page says how many.

### What's only tested

These must always hold, and are tested on the page:

- One click or double click removes only the mark that it was aimed at.
- Review never hides a product without saying so, and a printed trail has every box of its map. The tests use the print styles at the paper's width, and don't split the page into sheets.

On generated plants, the suggestions, the badges, the drawn table, the phrases that an entry opens and the CSV are compared with a slow model ([model.tests](site/src/rules/model.tests)). The map's signs and the lists of routes are compared with models too, but are read from the page only for fixed plants. Generated labels and approvals, as drawn and as CSV, are compared with [a model of their own](site/src/rules/label_model.tests). The models are also tried with some products paused. Printouts of generated plants are compared with all the pages of their tables, and with the boxes and links of their trails. After a revision or a deletion, the other statements' suggestions are compared with the model's for a plant that still has the old statement. Generated statements test that wrapping a line after a comma or before a small letter changes no suggestion, that a precaution stays within its sentence, paragraph and bracket, and that wide punctuation is read like the ordinary kind. Saving, backups, undo, two tabs at once and the rest of what's drawn have example tests.

A saved plant or a backup is checked each time that it's opened, and refused if a mark is outside its text, a recipe is circular or has a wrong member, or something that isn't a product has a label or is paused. So is one with an approval that has no name, lacks an entry, or is for a label that falls short of its recorded signs. An approval isn't a signature: anyone can type a name, or edit one in a backup. A backup is also refused if a name is empty, all spaces or used twice, or a statement has no words. A backup whose id counter was set by hand may open, and take no new items. If saved work is refused, every screen says so and offers it as a download, until a change is saved in its place.

"Clear" means that every statement was read and no mark reaches the product. It's only as good as that reading, and it knows nothing of contact other than shared oil.

## How a label is checked

A label declares "Contains", "May contain" or nothing for each allergen. One that declares nothing isn't the same as no label. An entry with the sign "Contains" needs "Contains", and any other with "Oil", "May" or "Oil?" needs "May contain".

| Difference | Needed | Declared |
|-|-|-|
| Missing | either | nothing |
| Too weak | "Contains" | "May contain" |
| Too strong | "May contain" | "Contains" |
| Not needed | nothing, since the entry is Clear | either |

The last two are never said while the review is incomplete. Products are listed by these verdicts, and then as they were added:

1. **Undeclared allergen:** something is Missing or Too weak, even in an incomplete review.
2. **Can't confirm yet:** nothing is, but the review is incomplete.
3. **No label.**
4. **Over-declared:** the only differences are Too strong or Not needed.
5. **Matches.**

The last two can be approved, with a name that isn't blank. A name with nothing visible in it is blank, as it is for an item, but a save or a backup that already has one still opens, and its approval stands. Approving records the name, the day on your device, the label and the signs of all 14 entries, in place of any earlier approval. The product says **Approved** exactly when its review is complete and its label and signs are as recorded, even if they were different for a while. Otherwise it says **Changed since approval**, and lists what differs, apart from Clear turning to "?". Names and routes aren't part of it. Approving is refused if another tab has changed that product's label, entries or approval since you began, or has paused it.

Removing a label removes its approval, and deleting a product removes both. Saves and backups from before there were labels open with none.

On every screen, the link to Labels counts the products that have an undeclared allergen or have changed since approval, each once. The Labels screen prints whole, and downloads as CSV with a row for each product and allergen. There, "Declared" is "Nothing" where a label declares nothing and empty where there's no label, and "Needed" is "Not known yet" for a "?".

The count has every screen trace every product, once there's a label. In Chromium, with 200 ingredients, marking a phrase takes about 0.07 s with 60 products and 0.35 s with 480.

These must always hold:

- No label Matches, is Over-declared or is Approved while anything that reaches its product is unread, has no recipe, or carries an allergen that the label omits or understates.
- "Approved" is only ever shown for the label and the signs that were approved.
- Labels and approvals never change a finding, a suggestion or the findings' CSV.

## What pausing does

A paused product says "Paused" on its card, and wherever a fryer or a recipe lists it. It keeps its recipe, fryers, label and approval, and can still be renamed, changed or deleted. It's left out of Review, Trails and Labels, their downloads and printouts, and the count. Review and Labels say how many they leave out, on the screen and in print. Its statements still have to be read.

A product that isn't being made doesn't use its fryers: it puts nothing into their oil, and doesn't link two of them. **The page takes the oil to have been changed,** so the other products' entries, verdicts and approvals follow at once.

A paused product is still being made while it goes into one that isn't paused, directly or through other products, and its card says so. It then uses its fryers as before. It has no row or label on show, but it's named where a route or a trail passes through it, or its missing recipe holds a review back.

A resumed product is back in its old place, and is judged by the plant as it is now. Pausing and resuming are each one change for Undo, and are saved and backed up. New products and the sample's aren't paused, nor are any in older saves and backups.

These must always hold:

- Pausing a product and then resuming it leaves every entry, verdict and approval as it was.
- Pausing never changes a statement, a mark, a suggestion, a recipe or what a label declares.
- Pausing never hides an allergen that's in a product that's still made, or in the oil that such products share.

## How long a suggestion lasts

When an ingredient is revised or deleted, what its marks were suggesting in other statements stays open there, whether or not they've been read, and is at least as certain. It's saved and backed up, and lasts until you answer it or its words leave its statement. If that statement is reworded, its certainty follows the new wording. Like any other, it's asked again if you take your answer back. A mark that's gone suggests nothing in statements that you paste later.

Removing a mark by its ×, or undoing it, takes back what it suggested. The × also takes back what that ingredient's earlier wordings left for the same phrase and allergen, but never what another ingredient left.

This must always hold: revising or deleting one ingredient never makes another's statement say "Read", or closes a suggestion in it.

## Where a precaution begins and ends

Precautionary wording decides which certainty is suggested, what a mark teaches for other statements, and which certainty is first offered for a selected phrase. **The page can't always guess right, so check the certainty** against the supplier's words. It never changes a mark that you've made.

- A precaution begins at wording such as "may contain", "shared line", "plant that" or "plant which". "Facility", "factory", "equipment" and "not suitable" always begin one, so "not suitable for vegans: made with milk" suggests "May contain".
- It ends with its sentence or the bracket that it began in, or at a semicolon, "contains" or "ingredients". The dots of "e.g." and "i.e." don't end it, but those of any other abbreviation do. Nor does "contains" end it straight after "that" or "which". There may be no punctuation within "that contains" or "plant that". Wide punctuation, such as （ ） and 。, counts as the ordinary kind.
- One line break counts as a space after a comma or a colon, or before a small letter. If a precaution's line ends with a colon, the bullets (-, * or •) straight after it belong to it. Any other line break ends it, as does any blank line.

So a precaution ends early, and "Contains" is suggested, where a line in capitals wraps in mid-phrase, and after "that also contains", "the following ingredients:", "0.5%" or a bullet that ends with a period or a semicolon.

A phrase that you mark "Contains" inside a precaution is suggested as definite in other precautions too. One that you mark "May contain" outside a known precaution is suggested as "May contain" everywhere. That suits "yeast extract", but the page doesn't know "traces of filberts cannot be excluded" for a precaution, so marking that suggests only "May contain" for "Sugar, filberts".

Where the page has guessed wrong, accept the suggestion with the other certainty. Taking "Contains" as "May contain" is one change for Undo, and bringing back the dismissed asks about "Contains" again. Just removing that mark leaves "Contains" dismissed. A "May contain" that you mark by hand leaves a "Contains" suggestion open.

## Where the brief was silent

- The allergens are the 14 of EU and UK labeling. Wheat goes under Gluten.
- Oil carries everything in a product, including its seasoning, and a product that uses two fryers links them. For a snack that's seasoned after frying, put a plain product in the fryer, and make the snack from that and the seasoning.
- An entry shows every sign that applies, so definite contact and a possible ingredient appear together. An ingredient that arrives both by recipe and by oil counts as an ingredient, and the entry lists both routes.
- A product or a seasoning with no recipe stops a product from being clear, as an unread statement does.
- Suggestions come from your own marks and a short English vocabulary, and aren't findings until you accept them. They don't understand "cocoa butter" or "gluten-free", so dismiss those. Their certainty follows the wording: a phrase marked after "may contain" is suggested as definite in a list of ingredients.
- A word is also found where a hyphen at a line's end or an invisible character breaks it, or a number is stuck to it, and "E 220" is E220. Its halves count too, so "pea- nuts" suggests both peanut and tree nuts.
- If a new mark raises a suggestion in a statement that was read, that one says "Check again", and counts as unread until you answer.
- When wording is revised, a mark follows its phrase wherever that moves. A marked ingredient is looked for among the ingredients first, and a marked precaution among the precautions.

## Limits

- A plural is found only if it just adds "s". The vocabulary misses words such as "wholewheat", "kamut" and "SO2".
- A precaution runs on past a bar or a dash.
- Enter in an empty "Add…" field adds the first option.
- A paused part of a mix raises no alarm of its own, though it's still fried. The dialog for deleting the mix doesn't say that the part then leaves its fryers.
- Trails warns of unread statements, but not of missing recipes. Neither it nor the downloads say how many products are paused.

## The code

`site/src/rules` has plain functions with no vars or views, `site/src/workspace.stet` has the state, and `site/src/views` has the screens.

The page uses Stet's look, data_table, undo, uploads, icons, dialog, toasts, menus, tooltips, shortcuts and combobox's list and keys. It leaves these parts that might have fitted:

- **MultiSelect** takes a member out at a Backspace in its empty field, and its remove buttons are reached by Left and not by Tab. A recipe has its look, with a plain field and ordinary buttons.
- **Combobox** closes its list at an Enter that picks nothing, so that field has combobox's `choices` and `Listbox` under it.
- **data_table** isn't used for Labels, where each product is a card with lists of its own, in one fixed order and with no pages. Nor is it for a trail's list, which is only ever on paper.
- **zoomable** starts with the whole picture in its frame, where a large map's names would be too small. The map scrolls instead.
- **tree_view** and **code_view** work by rows or lines, but a statement, even as an outline, needs a selection that runs across its words.
- **diff_view** would need the old wording to be kept. A revised statement is read again in full.
- **tabs** aren't used, since each screen has an address, and **panes** aren't, since the statement list has to stack above the reader on a phone.
