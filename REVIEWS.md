# Reviews

## 2027-01-08, at 8e0e618

### Bug: an edit changes the indentation of sentences that it didn't name

Make a store from this text, in both languages, and run `confirm en 1-4`:

    - Gear
      - Gloves
      - Boots
    - Press

| Then run | Right answer from `export en` | What it printed |
|-|-|-|
| `delete en 3` | `- Gear\n  - Gloves\n- Press\n` | `- Gear\n  - Gloves\n  - Press\n` |
| `insert en 3 '- Goggles'` | `- Boots` is still indented | `- Gear\n  - Gloves\n  - Goggles\n- Boots\n- Press\n` |

After the delete, Press is a kind of Gear. After the insert, Boots isn't. Nobody edited those items, and
README.md says that `export` prints a text with its layout. There's no warning: the exit code is 0,
the item stays confirmed, `changes` doesn't mention it, and no listing shows indentation. So the two
handbooks now have different outlines, and neither editor is told.

Indentation goes wrong in these cases too:
- In `One.\n\n    code line\n\nNext para.\n`, `delete en 2` indents `Next para.` by four spaces, which
  Markdown shows as code. In `One.\n\nTwo.\n\n    code line\n`, it takes the code line's indent away.
- In the list above, `correct en 2 $'- Glove\n'` takes the indent from `- Boots`.
- In `\tFrist one. Two.\n\n\tThrid one.\n`, `correct en 1 'First one.'` drops the first paragraph's tab,
  though `correct en 3 'Third one.'` keeps the second's. Blank lines at the top of a text go too.

### For the owner to decide
Each was tried. They follow from README.md or NOTES.md, but could hurt an editor.

- **A `correct` with the wrong number loses a sentence without trace.** With `Stop the prss. Wear gloves.`
  confirmed, `correct en 2 'Stop the press.'` prints only the counts. "Wear gloves." is gone, and
  "Stop the press." is confirmed against "Portez des gants." Should it print what it replaced?
- **A corrected sentence that was already new stays new,** though the ticket says that it isn't. A later
  edit shows the wording from before the first edit, and not the corrected one. It's NOTES.md's open
  question. The present choice looks the safer one.
- **A corrected sentence can turn up in `changes`.** With nothing confirmed and en 1 already listed,
  correcting "Wear the the gloves." in en 2 regrouped the stretch, and `changes` then showed `en 1-2`.
  No entry was added, but the ticket's "never puts anything on the list" could be read to forbid it.
- **A correction can add or remove a paragraph break in the export.** In `Set it to 230 v. Then wait.`,
  correcting `v.` to `V.` puts a blank line before `Then`, since `V.` reads as an initial. An inserted
  `Warning` is exported as a paragraph, and joins the next one once it's corrected to `Warning!`.
- **A `revise` from the editor's own file undoes a `correct`** that wasn't also made in that file. The
  typo comes back, is unconfirmed, and goes on the list.
- **Some ordinary text is cut in mid-sentence:** after `J.R.`, `U.S.`, `**Dr.`, `[Fig.`, and `É.` written
  with a combining accent. `correct` then can't take such a sentence whole.
- **Known already, and still so:** `confirm` clears a change that the editor hasn't seen; an older `pages`
  file that's put back passes `check`; and `revise` guesses which of two look-alikes was cut.

### Tried, with nothing found
- 3,000 random sessions of 40 commands on the built program. Half were compared with a separate model of
  the costs and the list of changes. Half used awkward text, with a `revise` from the store's own export.
- `correct` with odd numbers, a leading dash, bad UTF-8, and a store from each of the four earlier releases.
- 80 corrections at once, 1,500 sent a kill at a random moment, a file size limit, and a page file cut short.
- A store reached through a link, one inside another, and `export` piped into `revise`. A `pages` file
  that's a link out of its folder is refused with exit code 3.
- 50,000 sentences, revised by rewording, moving, halving, doubling and changing the line ends. Nothing
  took longer than `create`, at 27 s.

## 2027-01-08, second review, at 3937903
The code is the same as above, so the indentation bug is still there. Each store below is made from the
same text in both languages, and then confirmed.

### Bug: an insert that ends with a space destroys the heading or list item after it

| Text | Then run | What `export en` printed |
|-|-|-|
| `# Gear\n\nWear gloves.\n\n# Press\n\nStop it.\n` | `insert en 3 'Tie back hair. '` | `…\n\nTie back hair. # Press\n\nStop it.\n` |
| `1. Stop the press.\n2. Open the guard.\n` | `insert en 2 'Wait a minute. '` | `1. Stop the press.\nWait a minute. 2. Open the guard.\n` |
| `- Gloves.\n- Boots.\n` | `insert en 2 '- Goggles. '` | `- Gloves.\n- Goggles. - Boots.\n` |

`# Press`, step 2 and `- Boots.` should each still start a line, as they do if TEXT has no final space.
Nobody edited them, and a pasted sentence often has that space. Now the English handbook has lost a
section or a step that the French still has. There's no warning: the exit code is 0, the heading stays
confirmed, and `changes` shows only the inserted sentence.

### Bug: a paragraph that was added by `insert` loses its break when its first sentence is changed

Start from `One. Two.\n`, and add a paragraph by `insert en 3 $'\nA new paragrpah. More.'`. The export
is then `One. Two.\n\nA new paragrpah. More.\n`, as it should be.

| Then run | Right answer from `export en` | What it printed |
|-|-|-|
| `correct en 3 'A new paragraph.'` | `One. Two.\n\nA new paragraph. More.\n` | `One. Two.\nA new paragraph. More.\n` |
| `delete en 3` | `One. Two.\n\nMore.\n` | `One. Two.\nMore.\n` |

The two paragraphs become one, with no warning, though README.md says that paragraph breaks are kept.
`replace` does the same. If a `revise` from the store's own export comes first, the same `correct` keeps
the break. Unlike the case in the last review, the editor typed this break, and no stop was changed.

### Bug: a section number at the start of a line is cut from its clause

    3. Safety
    3.1. Wear gloves.
    3.2. Stop the press.

`show` gives `3. Safety 3.1.`, `Wear gloves.` and `3.2. Stop the press.` But NOTES.md says that a section
number's stop doesn't end a sentence, so `3.1.` belongs with `Wear gloves.` Rewording the title by
`replace en 1 '3. Safety rules'` then takes that clause's number out of the text, and the clause stays
confirmed. It happens when the line before has no stop:
- `Contents\n1.1. Scope\n1.2. Purpose\n` gives `Contents 1.1.`, `Scope 1.2.` and `Purpose`.
- `99. Nut\n100. Washer\n101. Pin\n` gives `99. Nut 100.`, `Washer 101.` and `Pin`.

`II. Safety`, `**1.** Wear gloves.` and `- 3.1. Scope` are cut after their numbers too.

### For the owner to decide
Each was tried, and none breaks a stated rule.

- **Moving a sentence can drop the other editor's deletion.** English deletes "Remove the guard.", and
  `changes en` shows that. If a French `revise` then moves "Retirez le carter." further down, `changes en`
  is empty. The sentence is listed as `fr changed, unmatched`, which asks English to put it back.
- **`insert` can't add to the end of a list or a paragraph.** In `- Gloves.\n- Boots.\n\nStart the press.\n`,
  `insert en 3 '- Goggles.'` exports `- Goggles. Start the press.` as one item. A `replace` of the last
  item by both works, but README.md doesn't say so. A heading that's inserted inside a paragraph is
  exported in mid-line, as `One. # Heading`.
- **`revise en` with the French file is accepted, and can't be undone.** Of 50,000 confirmations, 50 were
  left. Revising back restores the text, but leaves those sentences unconfirmed and on the list.
- **`pair --en 1 --en 2 --fr 1` confirms `en 2 = fr 1`.** The first `--en` is ignored without a word.
- **Changes that can't be seen unconfirm a pairing, and go on the list:** a space that becomes a no-break
  one before `!`, or `é` saved with a combining accent. The `was` line then looks just like the new one.
  Wrapping a paragraph anew unconfirms too, if the `3.` of "Go back to step 3." starts a line.
- **Restoring a backup while an edit runs isn't safe,** and README.md only warns of that for making one.
  The edit exits with 0, but its change is in the folder that was moved away. When it was killed while
  committing, it left its journal in the restored folder, which was then reported as damaged.

### Tried, with nothing found
- Five earlier releases, built from the history. 1,000 stores of awkward text that they made and edited
  show and export the same in this one. They take its edits, and a `revise` from their own export.
- 3,400 runs of `create` and `replace` with a kill or an error (EIO, ENOSPC, EINTR) at each system call on
  files in turn, including journals that an earlier release left. Each store was all old or all new, but
  for one that the first release was killed while creating. That's reported as damaged, as NOTES.md says.
- 1,000 sessions of edits to headings, lists and paragraphs, with LF or CRLF, and no white space around
  TEXT. Every heading and item still started a line, and no other break moved.
- Every Unicode character but NUL in TEXT, text that looks like an option, an empty store name, a Latin-1
  file, a store emptied and filled again, and output that's closed or full.
- 50,000 confirmed sentences, some repeated, revised in eight ways. The slowest took 47 s: reversing
  them, and rewording all but the repeats, which were shuffled.
