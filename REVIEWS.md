# Reviews

The four bugs below have since been fixed, as has Enter adding something other than what was named. The owner has kept the other points as they are.

## 2027-01-08, at ebb056b

### Bugs

Each starts from the sample, and was seen in Chromium.

**1. A double click on a mark's × removes the next mark too, and a product can turn Clear.**

- *Input.* In a window 1280 to 1920 pixels wide, paste "Sugar, natural flavoring, filberts." as Nut paste. Mark "flavoring" as Contains milk and "filberts" as Contains tree nuts, and mark it as read. Add it to Salted popcorn. Under "Your marks", double-click the × beside "flavoring".
- *Right answer.* Only that mark goes, as after a single click. Salted popcorn contains tree nuts, and has an Undeclared allergen. README.md says that removing one mark removes no other, and the test "a double click removes only one mark" expects the same.
- *What it did.* Both marks went, with no message, and Nut paste still said "Read". Salted popcorn was "Clear of all 14", and its empty label said "Matches" and was approved. One Undo brought back only one of the marks.
- *That test passes, but not in every window.* After `tab.resize(1366, 768)` it fails, since "milk" goes with "Cheddar cheese". At 390 pixels, only one mark went.

**2. "Check again" turns back to "Read" with no answer, when a different ingredient is revised or deleted.**

- *Input.* Paste "Sugar, filberts." as Nut paste, overlook the filberts, mark it as read, and add it to Salted popcorn. Paste "Filberts, salt." as Topping, and mark "Filberts" as Contains tree nuts. Nut paste rightly says "Check again". Now change Topping's wording to "Hazelnuts, salt.", or delete Topping.
- *Right answer.* Nut paste still asks about "filberts", and Salted popcorn stays "Can't confirm yet". README.md says that such a statement "counts as unread until you answer". Its words haven't changed, and she never took back that filberts are tree nuts.
- *What it did.* The suggestion went, and Nut paste said "Read". Salted popcorn was "Clear of all 14", and its empty label said "Matches" and offered Approve. Neither the dialog nor the message mentioned Nut paste.

### For the owner to decide

These look deliberate, or are gaps that README.md names, but could hurt.

- **A paused product that goes into an unpaused one still uses its fryers.** That's the open question in README.md, and it's the safer answer. But Sea salt chips, once paused, stays on Trails and in the findings' routes, though the ticket says "left out".
- **That product's alarm goes, though it's still fried.** Pausing Sea salt chips hides its undeclared milk, and the count falls from 2 to 1. The milk still reaches Party mix, but a product with no label is never counted.
- **Deleting a mix can clear an unrelated product.** Pause Teriyaki peanuts, and Tortilla strips keeps "Oil" for peanut. Delete Party mix, and the strips are Clear of peanut. The dialog says only "You can undo this."
- **The downloads don't say that paused products are left out,** so someone who's sent one may take it for the whole range. Nor does Trails. The ticket doesn't ask for either.
- **A precaution can run on over definite allergens.** "May contain nuts | Allergens: milk" suggests "May contain" for milk, and accepting that gives the product "May". So does a tab in place of the bar, or "may contain nuts" above a line that says "milk powder".
- **Some everyday words get no suggestion,** such as "wholewheat", "milkpowder", "kamut" and "SO2".
- **An approver's name can be changed in a backup,** and the label still says "Approved".
- **Typing in the statement form is lost** if another tab deletes that ingredient.

### What was tried, and held

- 60 random plants with paused products, mixes, linked fryers, unread statements and empty recipes, against a separate model. The table, the verdicts, the count, the products on all 14 trails and those in both downloads agreed.
- Pausing every product, Undo, a printout with a search, a phone's width, and killing the browser just after a change.
- Pausing from a second tab while an approval, a label, a rename or an entry was open. A tab that still had the page from before pausing couldn't save, said so, and resumed nothing. Two tabs lost a change only when both saved within a few milliseconds.
- Double clicks on Dismiss and on a member's ×, which act once, and on Pause, which pauses and resumes.
- Backups that were cut short, empty, had a paused ingredient or had a low id counter, all refused.
- Ligatures, superscripts, wide letters, broken words, markup and odd names.
- 200 ingredients and 480 products, 30% of them paused. The slowest step took 4.5 s, to open an entry behind 200 unread statements. A statement of 30 KB took 1 s for each answer.

## 2027-01-08, at 8369770

A second look at the same code, where the review above didn't go. Its two bugs haven't been fixed, and are worse than these.

### Bugs

Both were seen in Chromium, on the release build.

**1. A printed trail leaves out products that the allergen reaches.**

- *Input.* In the sample, open Trails, which starts on Milk, and print it on Letter or A4 with the default settings.
- *Right answer.* All six boxes of the screen, ending in Party mix with "Oil". The paper itself says "From the supplier's words to every snack that they reach", and README.md calls it "a map of all that one allergen touches".
- *What it did.* It printed one page, on which the last box is Sea salt chips. Party mix isn't named anywhere. The only hints are a picture of a scroll bar and a line that runs off the edge, with a sliver of a box on A4. On Letter, the gluten trail's fifth column is cut through too.

**2. Review can hide 15 of 25 products, and not say so.**

- *Input.* Have 26 products: ten of salt alone, and then sixteen with milk. On Review, set "Rows per page" to 10. In a second tab, pause the last product. One tab is enough if you add the 26th product, set 10 rows, and press Undo.
- *Right answer.* All 25 products, or "1–10 of 25" with the buttons for the other pages.
- *What it did.* It showed ten rows, all "Clear of all 14". The count of rows, the page buttons and "Rows per page" were gone, so it looked like the whole range. The only notice was "1 paused product is left out." A search for a word in all 25 names gave ten rows too. Leaving Review and coming back shows all 25.

### For the owner to decide

- **Typing an ingredient's exact name and Enter can add another one.** With "Milk powder" and "Coconut milk powder" in the plant, typing "Milk powder" into a recipe and pressing Enter added the coconut, and the product was "Clear of all 14". The first match in the alphabet is taken. The recipe does show what was added.
- **Enter in an empty "Add…" field adds something.** Clicking Salted popcorn's field and pressing Enter put Barbecue popcorn into its recipe.
- **A plural is only found if it just adds "s".** With "Pastry" marked as gluten, a statement with "pastries" stayed "Read". "Fishes" and "octopuses" get no suggestion, and nor does "𝐌𝐢𝐥𝐤" in Unicode's bold letters. README.md speaks of "ignoring case and plurals".
- **Trails warns of an unread statement, but not of a missing recipe.** A product whose seasoning has no recipe is just absent from the map.
- **The run-on precaution above also happens** in "cocoa - may contain nuts - whole milk powder" and "Made in a nut-free facility with whole milk", where milk is suggested as "May contain".

### What was tried, and held

- Real PDFs of Review, Labels and an open entry. Review kept all 14 columns with long names and "Contains" in every entry, in dark mode too.
- 22 double clicks at each of three widths, on Accept, Dismiss, the highlighters, the sign-off, the dialogs' buttons and a recipe's choices. Each saved just what one click does.
- Ctrl+Z with a dialog open, which undid nothing behind it, the browser's Back during an edit, wrong addresses, and marking by touch.
- A full browser store. The page said so, kept the changes on the screen and in a backup, asked before a reload, and saved them with the next change once there was room.
- Revisions that moved, wrapped, respelled or unhedged a marked phrase, and words broken by invisible characters.
- Names and statements with control characters, emoji and formulas, through a backup and back. Approval dates at UTC+14 and UTC−11.
- 200 ingredients, with up to 330 products in fryers that were all linked. No screen or entry took 4 s. With 480 products, the findings' download had 144,000 rows and took under 4 s.
