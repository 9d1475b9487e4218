# Notes

## Open questions
- How should the later lines of a TEXT be indented? They're left as typed, since it isn't clear whose place they take. But a sentence that `replace` keeps, and that's typed at the very start of a line, gets back the indentation that it had, as the ticket asks of any sentence. So moving one out to the margin takes a `revise`.

## Rules that always hold
1. Every sentence belongs to exactly one pairing, and pairings never cross.
2. Realignment picks the lowest-cost arrangement within its stretch.
3. A pairing that I confirmed stays, until I unconfirm it or someone edits its own sentences other than by `correct`, even if the rules for splitting have changed since.
4. An edit rewords only the sentences that I asked it to, and no pairing outside its stretch.
5. A kill or a power cut leaves the old text with the old pairings, or the new with the new. A change that was reported as done stays done.
6. Two commands that run at once don't lose each other's changes, or see half of one.
7. A damaged store is reported, and never shown as if it were my text.
8. A `revise` with a store's own export changes no sentence, pairing or confirmation, however old the store is and whatever edits came before.
9. No change slips off the list. `changes` shows every new sentence and every old wording until it's cleared or dropped by the rules below, whatever edits and realignments come between.
10. A kill never leaves an edit without its entries on the list, and a confirmed pairing is never on it.
11. The list never affects either text, or which sentences are paired.
12. A correction never puts anything on the list.
13. A correction never confirms or unconfirms a pairing, and rewords no other sentence.
14. An edit by number leaves every heading and list item that it didn't name at the start of its line, indented as before.
15. Keeping the layout never unconfirms another sentence's pairing, or puts it on the list of changes.

## Other rules
- A pairing is 1:1, 2:1, 1:2 or 2:2, or one unmatched sentence.
- Only an editor confirms a pairing. So a new store is one long stretch, and each edit realigns all of it until something is confirmed.
- Editing one of a pairing's own sentences unconfirms it, and it's realigned. `correct` is the exception: a confirmed pairing of any shape stays confirmed, and nothing is realigned. An unconfirmed one has its stretch realigned with the new length.
- Every unconfirmed pairing is doubtful, except one sentence against one of about the same length where neither language has changed.
- The list of changes covers `insert`, `replace`, `delete` and `revise`, in both languages, whether or not the pairing was confirmed:
  - A sentence that an edit adds or rewords is new. One that it keeps, even with other white space, stays as it was. Putting old wording back is an edit like any other.
  - A sentence that's reworded or deleted hands on any old wording that it holds, and then its own, unless it was new.
  - These go to the first sentence of the other language in its pairing, as that stood before the edit. If it was unmatched, they go to the first sentence that the edit puts between the same kept neighbors, or are dropped if there's none.
  - Old wording stays with the sentence that holds it, however that's realigned.
  - A language has changed in a pairing that has a new sentence of it, or holds old wording of it. The pairing's reasons for doubt are `en changed`, `fr changed` and then any other.
  - Every listing prints old wording after a pairing's sentences, English first. Within a language it follows the listed order of the sentences that hold it, and then the order in which it arrived, which is text order within one edit.
  - Sentences that `confirm` or `pair` confirms stop being new, and the old wording that they hold is forgotten. `unconfirm` adds nothing, and brings nothing back.
  - `correct` leaves every entry as it is. Its sentence is new just if it was before, and keeps the old wording that it holds. The wording that it replaces isn't kept, so a later edit hands on the corrected one. If it realigns a stretch, the entries there may be listed in other pairings.
  - A store that's just been made, or that comes from an earlier release, starts with an empty list.
- Each language has one editor, and every command acts on the store as it is when it runs. So `confirm` and `pair` confirm a translation that has changed since a `jump`, and take that change off the list, and a `revise` from an older export undoes the edits to that language since.
- `revise` and `replace` keep as many sentences as they can, and among look-alikes they take those that let the most others be reworded where they stand. That's a guess when one of two look-alikes is cut, when two sentences swap places, or in a run of over 2,000 sentences where none that's kept is unique. A confirmation, or an entry on the list, may then stay with a look-alike. A passage that's moved past a shorter one counts as the shorter one moving. Editing single sentences by number leaves no such doubt.
- Lengths are in characters, with a run of ASCII white space as one. A no-break space counts as a character, so a line that has one isn't blank. French is expected to be a tenth longer.
- A sentence ends at `.`, `!`, `?` or `…` and any closing quotes, unless a lower-case word follows, or the stop belongs to an initial, a section number or a common abbreviation.
- A blank line always ends a sentence. A single line break does only in a sentence that starts with a `#` heading's mark, or before a line that starts like a heading or a list item (`-`, `*`, `•`, or a number such as `12.` or `12)`).
- In a store that's made now, an item's mark may be any number that has one or more parts of one to three digits, joined by stops, and ends in `.` or `)`. So `3.1.`, `10.2.3.` and `100.` are marks, and `1999.` and `3.1` aren't. An older store takes just one or two digits, for its cuts and for its layout.
- These four rules don't apply in a store that was made before them:
  - A sentence that starts with a heading's mark runs to the end of its line, whatever stops it holds.
  - Initials joined by a hyphen count as an initial, if each has its stop: `J.-P.`, but not `A-Z.` The hyphen may be a non-breaking one. `Ms.` and `MM.`, with just those capitals, are abbreviations.
  - `No.`, `art.`, `sec.` and `vol.`, in any case, don't end a sentence if the next word starts with a digit.
  - An opening quotation mark (`"`, `'`, `“`, `‘`, `«`), or an elided `l'` or `d'` in either case and with either apostrophe, doesn't hide the abbreviation or initial after it, unless a closing quotation mark follows the stop. An apostrophe after other letters, as in `DON'T.`, is neither.
- Under those four rules, `Press “A.” Then` is cut after the quotation mark. `Use “plan A.” Then`, `Tapez « A. » Puis` and `“Oh no.” 5 left` aren't.
- `export` gives a file back byte for byte, except that a byte-order mark is dropped, and a file of only ASCII white space is empty. It adds white space where an edit left two sentences that would read as one. A line break that's added is always LF.
- `revise` drops a file's byte-order mark too, unless the file's first sentence, with that mark, reads the same as the store's.
- A change of white space that leaves the same sentences disturbs no pairing. A sentence that's moved counts as deleted and inserted.
- Inserting between a pairing's two sentences counts as editing it. Inserting next to it doesn't.
- Inserted text joins the paragraph of the sentence that follows it, unless it ends with a heading or an item. Deleting the end of a paragraph keeps the break. `replace` keeps the break after its last sentence, and those among its sentences are replaced too.
- `insert`, `replace`, `correct` and `delete` keep the layout, in a store of any age:
  - A sentence that starts a line both before and after keeps its indentation, whatever TEXT ends with. Any other that takes a sentence's place at the start of a line takes that one's. If several lines are deleted, that's the first after the widest break, or the text's first line if that goes too.
  - White space that starts TEXT is added: its line breaks above the line, and the rest to the indentation. Blank lines at the top of a text stay, unless every sentence is deleted.
  - Before a heading or an item that starts a line, spaces and tabs that end TEXT make no difference.
  - Inserted TEXT that starts with a heading or an item starts a line. If its last line starts with an item's mark, a blank line parts it from the next sentence, unless that's a heading or an item too. The same goes for a heading with no line break of its own. `replace` and `correct` add no such breaks.
  - A break that was typed is kept like one from a file. One that `export` adds to keep two sentences apart lasts only while it's needed, unless it's before a heading or an item.
- `insert`, `replace`, `correct` and `revise` refuse blank text. Use `delete`.
- `correct` keeps the break after its sentence, as `replace` does. Its text may differ by any amount, but has to be one sentence when it's read alone, by the store's own rules. Blank text is reported first, then a sentence that isn't there, and then text that's more than one sentence.
- `confirm` and `unconfirm` of a range also cover the other language's unmatched sentences inside it. `unconfirm` realigns at once.
- `pair` of one sentence puts it at the place in the other text that leaves the cheapest pairings around it.
- `pair` is refused if it would overlap or cross a confirmed pairing.
- A confirmed unmatched sentence holds its place in both texts, and ends a stretch in both. Nothing is paired across it, even by `pair`, and text that's added or reworded right there goes to one side by its position, not by cost.
- A change whose journal is saved is done, and exits with 0 and a warning if its pages can't be copied yet. After a kill or exit code 3 a change may have been made, so look before repeating it.
- A `pages` file that's empty is a damaged store. `create` doesn't write over a damaged store.
- A `journal` beside pages that it wasn't made from is a damaged store. If those pages are a restored backup, remove the journal.
- Every count is written as plain digits, in error messages too.
- Freed pages are used again, but the page file never shrinks.
