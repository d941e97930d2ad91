# Allergen Trail Highlighter

A page for a snack maker's quality lead. She highlights the allergens in her suppliers' ingredient statements, and the page follows each one through seasonings and shared frying oil to the finished snacks. There's no server, and the work is saved in the browser. It opens on an invented sample, with one statement left for you to read.

1. **Statements.** Paste a supplier's words. Select a phrase, choose "Contains" or "May contain", and pick its allergen. Answer the suggestions, and mark the statement as read. "Outline" unfolds nested brackets.
2. **Recipes & oil.** Say what goes into each seasoning and product, and which products share a fryer.
3. **Review.** Open any entry for the supplier's exact words and every route that they take. The findings download as CSV.
4. **Trails.** See a map of all that one allergen touches.

Changes can be undone until the page is reloaded or another tab makes one. The ⋯ menu has backups, and starts an empty plant.

It's written in Stet, whose pages are experimental, and it has been tried only in Chromium.

    stet run --watch    # serves the page
    stet prove          # proves the claims
    stet test           # runs the tests
    stet release        # writes the site to site/dist

Serve that folder at the top of a site, with index.html for any path that isn't a file.

## The rules, and what's proved

These are proved of the code that works out the table, for every plant and for routes of any length ([promises.stet](site/src/rules/promises.stet)).

- **Unread is never clear.** No product is called clear while an unread ingredient can reach it, even if only through oil. Nor is it clear of an allergen whose mark can reach it.
- **Oil is kept distinct from ingredients.** "Contains" and "May contain" need a route made of recipes alone, and an ingredient that has such a route is never reported as mere contact.
- **Possible never weakens definite.** A definite mark that reaches a product shows as definite, whatever else is marked.
- **Every finding cites a phrase** that's marked with that allergen and that certainty, in an ingredient that has a real route to the product.

It's also proved that every mark lies within its statement's text, that adding a mark never removes a definite one, and that revising a statement's wording makes it unread.

The proofs are about calls that return. The rest is only tested: that the tracing finishes, finding suggestions (and so which statements need a second look), noticing precautionary wording, moving marks to new wording, listing the routes behind an entry, the map, the CSV, saving, undo, and all that the page draws. The table's signs and the lists of routes are compared with slow models on generated plants, and page tests read the sample's results back. Generated statements test that wrapping a line after a comma or before a small letter changes no suggestion, and that a precaution stays within its sentence, paragraph and bracket.

"Clear" means that every statement was read and no mark reaches the product. It's only as good as that reading, and it knows nothing of contact other than shared oil.

## Where a precaution begins and ends

Precautionary wording decides which certainty is suggested, what a mark teaches for other statements, and which certainty is first offered for a selected phrase. **The page can't always guess right, so check the certainty** against the supplier's words. It never changes a mark that you've made.

- A precaution begins at wording such as "may contain", "shared line", "facility", "plant that" or "plant which".
- It ends with its sentence or the bracket that it began in, or at a semicolon, "contains" or "ingredients". The dots of "e.g." and "i.e." don't end it, nor does "contains" straight after "that" or "which".
- One line break counts as a space after a comma or a colon, or before a small letter. If a precaution's line ends with a colon, the bullets (-, * or •) straight after it belong to it. Any other line break ends it, as does any blank line.

So expect "Contains" after a bullet that ends with a period, or where a line in capitals wraps in mid-phrase. A phrase that you mark "Contains" inside a precaution is suggested as definite in other precautions too.

## Where the brief was silent

- The allergens are the 14 of EU and UK labeling. Wheat goes under Gluten.
- Oil carries everything in a product, including its seasoning, and a product that uses two fryers links them. For a snack that's seasoned after frying, put a plain product in the fryer, and make the snack from that and the seasoning.
- An entry shows every sign that applies, so definite contact and a possible ingredient appear together. An ingredient that arrives both by recipe and by oil counts as an ingredient, and the entry lists both routes.
- A product or a seasoning with no recipe stops a product from being clear, as an unread statement does.
- Suggestions come from your own marks and a short English vocabulary, and aren't findings until you accept them. They don't understand "cocoa butter" or "gluten-free", so dismiss those. Their certainty follows the wording: a phrase marked after "may contain" is suggested as definite in a list of ingredients.
- If a new mark raises a suggestion in a statement that was read, that one says "Check again", and counts as unread until you answer.

## The code

`site/src/rules` has plain functions with no vars or views, `site/src/workspace.stet` has the state, and `site/src/views` has the screens.

The page uses Stet's look, data_table, undo, uploads, icons, dialog, toasts, menus, tooltips, shortcuts and MultiSelect. It leaves these parts that might have fitted:

- **zoomable** starts with the whole picture in its frame, where a large map's names would be too small. The map scrolls instead.
- **tree_view** and **code_view** work by rows or lines, but a statement, even as an outline, needs a selection that runs across its words.
- **diff_view** would need the old wording to be kept. A revised statement is read again in full.
- **tabs** aren't used, since each screen has an address, and **panes** aren't, since the statement list has to stack above the reader on a phone.
