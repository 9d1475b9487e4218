# Notes

## Rules that always hold
1. Every sentence belongs to exactly one pairing, and pairings never cross.
2. Realignment picks the lowest-cost arrangement within its stretch.
3. A confirmed pairing stays until an editor unconfirms it, or edits its own sentences other than by `correct`, even if the rules for splitting have changed since.
4. An edit or a correction rewords only the sentences that it's asked to, and changes no pairing outside its stretch.
5. A kill or a power cut leaves the text, the pairings and the list of changes all old or all new. A change that was reported as done stays done.
6. Two commands that run at once don't lose each other's changes, or see half of one.
7. A damaged store is reported, and never shown as if it were an editor's text.
8. A `revise` with a store's own export changes no sentence, pairing or confirmation, however old the store is and whatever edits came before.
9. No change slips off the list. `changes` shows every new sentence and every old wording until it's cleared or dropped by the rules below, whatever edits and realignments come between.
10. The list never affects either text, or which sentences are paired, and a confirmed pairing is never on it.
11. A correction never puts anything on the list, and never confirms or unconfirms a pairing.
12. An edit by number leaves every heading and list item that it didn't name at the start of its line, indented as before. Keeping the layout never unconfirms another sentence's pairing, or puts it on the list.

## Other rules

### Pairings
- A pairing is 1:1, 2:1, 1:2 or 2:2, or one unmatched sentence.
- Lengths are in characters, with a run of ASCII white space as one. A no-break space counts as a character, so a line that has one isn't blank. French is expected to be a tenth longer.
- Every unconfirmed pairing is doubtful, except one sentence against one of about the same length where neither language has changed.
- Only an editor confirms a pairing. Editing one of its sentences, other than by `correct`, unconfirms it, and it's realigned. Inserting between its two sentences counts as editing it, but inserting next to it doesn't.
- A change of white space that leaves the same sentences disturbs no pairing. A sentence that's moved counts as deleted and inserted.
- `correct` realigns nothing if its pairing is confirmed, whatever its shape. Otherwise it realigns the stretch with the new length.
- `confirm` and `unconfirm` of a range also cover the other language's unmatched sentences inside it. `unconfirm` realigns at once.
- `pair` is refused if it would overlap or cross a confirmed pairing. It puts one sentence alone at the place in the other text that leaves the cheapest pairings around it.
- A confirmed unmatched sentence ends a stretch in both texts. Text that's added or reworded right there goes to one side by its position, not by cost.
- `revise` and `replace` keep as many sentences as they can, and among look-alikes they take those that let the most others be reworded where they stand. That's a guess when one of two look-alikes is cut, when two sentences swap places, or in a run of over 2,000 sentences where none that's kept is unique. A confirmation, or an entry on the list, may then stay with a look-alike. A passage that's moved past a shorter one counts as the shorter one moving. Editing single sentences by number leaves no such doubt.

### The list of changes
- A store that's just been made, or that's from before the list, starts with an empty one.
- A sentence that `insert`, `replace` or `revise` adds or rewords is new, whether or not its pairing was confirmed. One that an edit keeps, even with other white space, stays as it was. Putting old wording back is an edit like any other.
- A sentence that's reworded or deleted hands on any old wording that it holds, and then its own, unless it was new.
- These go to the first sentence of the other language in its pairing, as that stood before the edit. If it was unmatched, they go to the first sentence that the edit puts between the same kept neighbors, or are dropped if there's none. Old wording stays with the sentence that holds it, however that's realigned.
- A language has changed in a pairing that has a new sentence of it, or holds old wording of it. The pairing's reasons for doubt are `en changed`, `fr changed` and then any other.
- Every listing prints old wording after a pairing's sentences, English first. Within a language it follows the listed order of the sentences that hold it, and then the order in which it arrived, which is text order within one edit.
- Sentences that `confirm` or `pair` confirms stop being new, and the old wording that they hold is forgotten.
- A corrected sentence is new just if it was before, and keeps the old wording that it holds. The wording that it replaces isn't kept, so a later edit hands on the corrected one. If its stretch is realigned, it may be regrouped with a sentence that's on the list, and then `changes` shows both.

### Where sentences end
src/releases.stet numbers the releases.
- A sentence ends at `.`, `!`, `?` or `…` and any closing quotes, unless a lower-case word follows, or the stop belongs to an initial, a section number or a common abbreviation. Others, such as `Sgt.`, `II.`, `**1.**`, `J.R.` and `**Dr.`, can still end one.
- A blank line always ends a sentence. A single line break does only in a sentence that starts with a `#` heading's mark, or before a line that starts with a heading's or an item's mark.
- An item's mark is `-`, `*`, `•`, or a number that ends in `.` or `)`. The number has one or more parts of one to three digits, joined by stops, so `12)`, `100.` and `10.2.3.` are marks, and `1999.` and `3.1` aren't. A store from before the sixth release takes just one or two digits, for its cuts and for its layout.
- These four rules don't apply in a store from before the fourth release:
  - A sentence that starts with a heading's mark runs to the end of its line, whatever stops it holds.
  - Initials joined by a hyphen count as an initial, if each has its stop: `J.-P.`, but not `A-Z.` The hyphen may be a non-breaking one. `Ms.` and `MM.`, with just those capitals, are abbreviations.
  - `No.`, `art.`, `sec.` and `vol.`, in any case, don't end a sentence if the next word starts with a digit.
  - An opening quotation mark (`"`, `'`, `“`, `‘`, `«`), or an elided `l'` or `d'` in either case and with either apostrophe, doesn't hide the abbreviation or initial after it, unless a closing quotation mark follows the stop. An apostrophe after other letters, as in `DON'T.`, is neither.

### Layout
These hold in a store of any age. The edits by number are `insert`, `replace`, `correct` and `delete`.
- `export` gives a file back byte for byte, except that a byte-order mark is dropped, and a file of only ASCII white space is empty. It adds white space where an edit left two sentences that would read as one. A line break that's added is always LF.
- An edit by number keeps the break after the last sentence that it rewords, unless TEXT ends in a longer break, which is then kept. The breaks among those sentences are replaced with them. Deleting the end of a paragraph keeps the break, and blank lines at the top of a text stay unless every sentence is deleted. A break that was typed is kept like one from a file, but one that `export` adds lasts only while it's needed, unless it's before a heading or an item.
- A sentence that starts a line both before and after an edit by number keeps its indentation, whatever TEXT ends with. Any other that takes a sentence's place at the start of a line takes that one's. If several lines are deleted, that's the first after the widest break, or the text's first line if that goes too.
- Later lines of TEXT are indented as typed. A sentence that `replace` keeps gets its own indentation back if none is typed, so moving one out to the margin takes a `revise`.
- White space that starts TEXT is added: its line breaks above the line, and the rest to the indentation. Spaces and tabs that end TEXT make no difference before a heading or an item that starts a line.
- Inserted text joins the paragraph of the sentence that follows it, unless it ends with a heading or an item. If its last line starts with an item's mark, or is a heading with no line break of its own, a blank line parts it from the next sentence, unless that's a heading or an item too. If it starts with a heading or an item, it starts a line. Only `insert` adds such breaks.

### Input, output and files
- `insert`, `replace`, `correct` and `revise` refuse blank text. Use `delete`.
- The text of a correction may differ by any amount, and counts as one sentence if it is one when it's read alone, by the store's own rules. Blank text is reported first, then a sentence that isn't there, and then text that's more than one sentence.
- `revise` drops a file's byte-order mark, unless the file's first sentence, with that mark, reads the same as the store's.
- Each language has one editor, and every command acts on the store as it is when it runs. So a `revise` from an older export undoes the edits to that language since.
- Every count is written as plain digits, in error messages too.
- A change whose journal is saved is done, and exits with 0 and a warning if its pages can't be copied yet. After a kill or exit code 3 a change may have been made, so look before repeating it.
- A store is damaged if its `pages` file is empty, or if it has a `journal` beside pages that it wasn't made from. If those pages are a restored backup, remove the journal. `create` doesn't write over a damaged store.
- A folder that has no `pages` file and no journal isn't a store.
- An older copy of a page can go unnoticed in three ways. A command other than `check` shows an older copy if all the pages that it reads are from that copy. In a store from the first release, a page that was put back before the store's first change by a later release isn't noticed. In one from the second, two changes can cancel out in a link's checksum, until that link is written again.
- A release before the sixth reports a store that's made now as damaged. One before the fifth does the same for any store that this one has changed.
- Freed pages are used again, but the page file never shrinks.
