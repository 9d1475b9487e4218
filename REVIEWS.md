# Reviews

## 2027-01-08, at 8e0e618

### Bug: an edit changes the indentation of sentences that it didn't name

Make a store from this text, in both languages, and run `confirm en 1-4`:

    - Gear
      - Gloves
      - Boots
    - Press

| Then run | Right answer from `export en` | What it printed |
|-|-|-|
| `delete en 3` | `- Gear\n  - Gloves\n- Press\n` | `- Gear\n  - Gloves\n  - Press\n` |
| `insert en 3 '- Goggles'` | `- Boots` is still indented | `- Gear\n  - Gloves\n  - Goggles\n- Boots\n- Press\n` |

After the delete, Press is a kind of Gear. After the insert, Boots isn't. Nobody edited those items, and
README.md says that `export` prints a text with its layout. There's no warning: the exit code is 0,
the item stays confirmed, `changes` doesn't mention it, and no listing shows indentation. So the two
handbooks now have different outlines, and neither editor is told.

Indentation goes wrong in these cases too:
- In `One.\n\n    code line\n\nNext para.\n`, `delete en 2` indents `Next para.` by four spaces, which
  Markdown shows as code. In `One.\n\nTwo.\n\n    code line\n`, it takes the code line's indent away.
- In the list above, `correct en 2 $'- Glove\n'` takes the indent from `- Boots`.
- In `\tFrist one. Two.\n\n\tThrid one.\n`, `correct en 1 'First one.'` drops the first paragraph's tab,
  though `correct en 3 'Third one.'` keeps the second's. Blank lines at the top of a text go too.

### For the owner to decide
Each was tried. They follow from README.md or NOTES.md, but could hurt an editor.

- **A `correct` with the wrong number loses a sentence without trace.** With `Stop the prss. Wear gloves.`
  confirmed, `correct en 2 'Stop the press.'` prints only the counts. "Wear gloves." is gone, and
  "Stop the press." is confirmed against "Portez des gants." Should it print what it replaced?
- **A corrected sentence that was already new stays new,** though the ticket says that it isn't. A later
  edit shows the wording from before the first edit, and not the corrected one. It's NOTES.md's open
  question. The present choice looks the safer one.
- **A corrected sentence can turn up in `changes`.** With nothing confirmed and en 1 already listed,
  correcting "Wear the the gloves." in en 2 regrouped the stretch, and `changes` then showed `en 1-2`.
  No entry was added, but the ticket's "never puts anything on the list" could be read to forbid it.
- **A correction can add or remove a paragraph break in the export.** In `Set it to 230 v. Then wait.`,
  correcting `v.` to `V.` puts a blank line before `Then`, since `V.` reads as an initial. An inserted
  `Warning` is exported as a paragraph, and joins the next one once it's corrected to `Warning!`.
- **A `revise` from the editor's own file undoes a `correct`** that wasn't also made in that file. The
  typo comes back, is unconfirmed, and goes on the list.
- **Some ordinary text is cut in mid-sentence:** after `J.R.`, `U.S.`, `**Dr.`, `[Fig.`, and `É.` written
  with a combining accent. `correct` then can't take such a sentence whole.
- **Known already, and still so:** `confirm` clears a change that the editor hasn't seen; an older `pages`
  file that's put back passes `check`; and `revise` guesses which of two look-alikes was cut.

### Tried, with nothing found
- 3,000 random sessions of 40 commands on the built program. Half were compared with a separate model of
  the costs and the list of changes. Half used awkward text, with a `revise` from the store's own export.
- `correct` with odd numbers, a leading dash, bad UTF-8, and a store from each of the four earlier releases.
- 80 corrections at once, 1,500 sent a kill at a random moment, a file size limit, and a page file cut short.
- A store reached through a link, one inside another, and `export` piped into `revise`. A `pages` file
  that's a link out of its folder is refused with exit code 3.
- 50,000 sentences, revised by rewording, moving, halving, doubling and changing the line ends. Nothing
  took longer than `create`, at 27 s.
