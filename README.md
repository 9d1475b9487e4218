# bitext

A paged store for an English document and its French translation. It pairs their sentences by
length, lets an editor jump from one language to the other, and after an edit realigns only the
stretch between the nearest confirmed pairings. It also tells each editor what the other has changed.

## Try it

`stet build` writes the program to tmp/main.

    $ tmp/main tmp/book create sample/handbook.en.txt sample/handbook.fr.txt
    10 English sentences and 10 French in 9 pairings: 0 confirmed, 2 doubtful
    $ tmp/main tmp/book jump en 4
    en 4 = fr 5
      en 4: Wear gloves.
      fr 5: Portez des gants.
    $ tmp/main tmp/book confirm en 1-10
    10 English sentences and 10 French in 9 pairings: 9 confirmed, 0 doubtful
    $ tmp/main tmp/book insert en 4 'Tie back long hair.'
    11 English sentences and 10 French in 10 pairings: 9 confirmed, 1 doubtful
    $ tmp/main tmp/book doubtful
    en 4 = nothing after fr 4 (doubtful: en changed, unmatched)
      en 4: Tie back long hair.
    $ tmp/main tmp/book insert fr 5 'Attachez vos cheveux.'
    11 English sentences and 11 French in 10 pairings: 9 confirmed, 1 doubtful
    $ tmp/main tmp/book confirm fr 5
    11 English sentences and 11 French in 10 pairings: 10 confirmed, 0 doubtful

## Keeping up with the other editor

Every edit but a correction goes on a list of changes, with the wording from before, until its pairing
is confirmed. Here is one round. The English editor changes a number:

    $ tmp/main tmp/book replace en 8 'Then call Dr. Roy on extension 999.'
    11 English sentences and 11 French in 10 pairings: 9 confirmed, 1 doubtful

The French editor asks what has changed in English, and brings the French into line:

    $ tmp/main tmp/book changes en
    en 8 = fr 9 (doubtful: en changed)
      en 8: Then call Dr. Roy on extension 999.
      fr 9: Appelez ensuite le Dr Roy au poste 214.
      was en: Then call Dr. Roy on extension 214.
    $ tmp/main tmp/book replace fr 9 'Appelez ensuite le Dr Roy au poste 999.'
    11 English sentences and 11 French in 10 pairings: 9 confirmed, 1 doubtful

Then they look once more, and confirm the pairing, which takes it off the list:

    $ tmp/main tmp/book jump fr 9
    en 8 = fr 9 (doubtful: en changed, fr changed)
      en 8: Then call Dr. Roy on extension 999.
      fr 9: Appelez ensuite le Dr Roy au poste 999.
      was en: Then call Dr. Roy on extension 214.
      was fr: Appelez ensuite le Dr Roy au poste 214.
    $ tmp/main tmp/book confirm fr 9
    11 English sentences and 11 French in 10 pairings: 10 confirmed, 0 doubtful
    $ tmp/main tmp/book changes

**`confirm` also clears a change that was made since you last looked,** and so does `pair`. The old
wording is then gone for good, and `unconfirm` doesn't bring it back. So look just before you confirm.
To confirm a long range, add `--skip-doubtful`, which leaves the list alone.

Old wording is held by the sentence that was its translation, so it's shown wherever that's now paired.
Deleting a sentence and then its unmatched translation leaves no work. A new store starts with an empty
list, and so does one from an earlier release. NOTES.md has the rules.

Use `correct` for a typo, or any change to one sentence that leaves nothing to translate, and `replace`
when the other editor should look. A correction keeps its pairing's confirmation, and isn't listed:

    $ tmp/main tmp/book correct en 4 'Tie long hair back.'
    11 English sentences and 11 French in 10 pairings: 10 confirmed, 0 doubtful
    $ tmp/main tmp/book changes

You decide what's small, and the wording from before isn't kept. A change that's on the list already
stays there, even if you correct its sentence.

## Commands

Each follows the name of the store, which is a folder. LANGUAGE is `en` or `fr`. SENTENCES is a
number such as `7` or a range such as `7-9`, counted from 1. Text is UTF-8.

| Command | What it does |
|-|-|
| `create ENGLISH FRENCH` | Makes a store from two text files, and aligns them |
| `jump LANGUAGE SENTENCES` | Shows what these sentences are paired with |
| `doubtful`, `show` | List the pairings that need a look, or all of them |
| `changes [LANGUAGE]` | Lists the pairings where either language has changed, or where this one has |
| `insert LANGUAGE NUMBER TEXT` | Adds sentences. The first gets this number |
| `replace LANGUAGE SENTENCES TEXT` | Rewords sentences |
| `correct LANGUAGE NUMBER TEXT` | Fixes a typo in one sentence, without making work for the other editor. TEXT has to be one sentence |
| `delete LANGUAGE SENTENCES` | Removes sentences |
| `export LANGUAGE` | Prints one text, with its layout |
| `revise LANGUAGE FILE` | Takes a new version of a whole text. Only the sentences that differ count as edited |
| `confirm LANGUAGE SENTENCES [--skip-doubtful]` | Keeps their pairings as they are, and takes them off the list of changes |
| `unconfirm LANGUAGE SENTENCES` | Lets their pairings be realigned again |
| `pair [--en SENTENCES] [--fr SENTENCES]` | Makes and confirms a pairing by hand. One sentence alone is confirmed as unmatched |
| `status`, `check` | Print the counts, or read the whole store for damage |

The exit code is 1 for a request that's refused, 2 for a wrong argument, 3 if a file can't be read or
written, and 4 for a damaged store.

A sentence that needs no translation can be confirmed as unmatched. It then holds its place in both
texts, and nothing can be paired across it:

    $ tmp/main tmp/book insert en 3 'A copy in large print is kept at the front desk.'
    12 English sentences and 11 French in 11 pairings: 10 confirmed, 1 doubtful
    $ tmp/main tmp/book pair --en 3
    12 English sentences and 11 French in 11 pairings: 11 confirmed, 0 doubtful

So text that's added right there can land across from its translation:

    $ tmp/main tmp/book insert fr 3 'Posez des questions.'
    12 English sentences and 12 French in 12 pairings: 11 confirmed, 1 doubtful
    $ tmp/main tmp/book insert en 3 'Ask questions.'
    13 English sentences and 12 French in 13 pairings: 11 confirmed, 2 doubtful
    $ tmp/main tmp/book pair --en 3 --fr 3
    bitext: a confirmed pairing is in the way: en 4 = nothing after fr 2

To get round that, unconfirm the unmatched sentence, pair its neighbors, and confirm it again:

    $ tmp/main tmp/book unconfirm en 4
    13 English sentences and 12 French in 12 pairings: 10 confirmed, 2 doubtful
    $ tmp/main tmp/book pair --en 3 --fr 3
    13 English sentences and 12 French in 12 pairings: 11 confirmed, 1 doubtful
    $ tmp/main tmp/book pair --en 4
    13 English sentences and 12 French in 12 pairings: 12 confirmed, 0 doubtful

## Layout

An edit by number keeps a text's outline. Every other heading and list item stays at the start of its
line, indented as before. New text takes the indentation of the line whose place it takes, and white
space at the start of TEXT adds to that.

An inserted heading or item starts a line, and a blank line parts an item from a plain sentence after
it. A break that you type is kept like one from your file. NOTES.md has the rules.

`insert` puts text right before the sentence that has its number, and so after any break that comes
before that. **To add right at the end of a list or a paragraph, `replace` its last sentence** with
that sentence and the new one. The sentence that you keep doesn't count as edited:

    $ tmp/main tmp/list create sample/gear.en.txt sample/gear.fr.txt
    3 English sentences and 3 French in 3 pairings: 0 confirmed, 0 doubtful
    $ tmp/main tmp/list replace en 2 $'- Boots.\n- Goggles.'
    4 English sentences and 3 French in 3 pairings: 0 confirmed, 1 doubtful
    $ tmp/main tmp/list export en
    - Gloves.
    - Boots.
    - Goggles.

    Start the press.

## Where sentences end

A sentence ends at a stop, a blank line or a list item, and a `#` heading at the end of its line. The
stop of an initial (`J.`, `J.-P.`) or a common abbreviation (`Dr.`, `Ms.`, `MM.`, and `No.`, `art.`,
`sec.` or `vol.` before a number) doesn't end one. NOTES.md has the rules. No rule always guesses right,
so other abbreviations, such as `Sgt.`, may still be cut, and `II.`, `**1.**`, `J.R.` and `**Dr.` can
still end a sentence.

A line that starts with a number such as `12.`, `100)`, `3.1.` or `10.2.3.` is a list item, but not one
that starts with `1999.` or `3.1`. Such a number starts a sentence even where wrapping put it first on a
line, as with the `214.` of "Call extension 214." The remedy is to wrap that line differently.

A store keeps the rules that it was made with, for good. One from an earlier release shows and exports
what it did, and keeps its confirmed pairings. It also goes on cutting in the old places, even in new
text: after a `3.1.` or `100.` that follows a line with no stop, and in the oldest stores inside a
heading, after `Ms.`, `No.`, `J.-P.` or `“Dr.`, and so on. Its edits keep the layout like any other's,
but only a number of one or two digits marks an item. To get the new rules, `export` both texts and
`create` a new store from them, which starts with nothing confirmed and an empty list of changes.

## How it works

- **One tree** (src/tree.stet) holds the pairings in order, and each pairing holds its sentences. A
  link counts the English sentences, French sentences, confirmed pairings and doubtful ones below it.
- **Pages** are 4 KB, with checksums (src/pager.stet). A link also has a checksum of what it leads to.
  A command saves all that it changed to `journal` before it touches `pages` (src/journal.stet). To
  back a store up, copy the whole folder while no command is changing it. To restore it, replace the
  whole folder, so that no later `journal` is left in it.
- **An edit** (src/store.stet) reads its stretch, finds the sentences that are still there
  (src/matching.stet, src/look_alikes.stet), loosens the pairings that it disturbs
  (src/revision.stet), pairs the stretch up again (src/realign.stet), and writes what differs.
  A correction changes its sentence in place, and pairs the stretch up again only if it's in one.
  An edit by number then sets the white space around it (src/layout.stet), in place.
- **The list of changes** is kept in the sentences (src/sentence.stet), so it's realigned and saved
  with them. An edit adds to it (src/work_list.stet), and `changes` picks from the doubtful pairings.
- **Costs** follow Gale and Church (src/cost.stet), and the search is exact (src/align.stet).

An exact search takes time that grows with the square of the stretch: about 1 s for 10,000 sentences,
and 25 s and 400 MB for 50,000. With nothing confirmed, `create` and every edit pay that. With
confirmed pairings nearby, an edit takes about 4 ms at either size, and a jump 2 ms. A `revise` that
reorders text takes time that grows with the square of what moved: of 20,000 sentences, 0.1 s to move
3,000, and 4 s to shuffle them all.

A store from an earlier release is still read. An earlier release reports a store that this one has made
as damaged, and one from before the list of changes does the same once this one has changed a store.

## What's proved, and what's tested

The proofs are about a request that succeeds, up to the point where it's committed. That a valid
request is accepted is only tested. In this section, an edit is an `insert`, `replace`, `delete` or
`revise`, and not a correction. A stretch is all that lies between two confirmed pairings, or between
one and an end of the text.

Proved:
- **Cost.** A new store, and each stretch where an edit changes the text, gets an arrangement that no
  other beats. A stretch that no change is in or next to keeps its pairings.
- **Text.** Each sentence is in exactly one pairing, in order, so pairings never cross. `insert`,
  `replace` and `delete` change just the sentences that they name, and the white space of the one on each
  side. `revise` leaves just the sentences of its file, and the other language as it was. `confirm`,
  `unconfirm` and `pair` change no text.
- **Keeping the layout** is the last step of an edit by number or a correction. It realigns nothing, and
  changes no confirmation and no entry on the list. That it rewords nothing is checked on every call.
- **Confirmations.** An edit keeps a confirmed pairing just if it finds that pairing's sentences
  again, side by side. An edit by number always finds those that it didn't name. No edit leaves a
  wording confirmed that wasn't confirmed against that translation. `confirm` and `unconfirm` change the
  confirmation of just the pairings asked for, and `pair` confirms the sentences that it's given and
  keeps every confirmed pairing.
- **The list of changes.** A new store's is empty. In an edit, a sentence that's found again keeps its
  entries, every other one is new, and just the old wording that's due is handed on, in order, to the
  sentences that NOTES.md names. So no edit puts wording in a text without marking it as new.
  Realignment and `unconfirm` change no sentence's entries, and `confirm` and `pair` clear just those of
  the sentences that they confirm. `changes` finds just the pairings where a language has changed.
- **Corrections.** `correct` puts one sentence in the place of the one that it names, and changes no
  other, but for its two neighbors' white space. It adds no entry to the list, removes none, and confirms
  or unconfirms nothing. If the pairing is confirmed, nothing is realigned. If it isn't, its stretch gets
  an arrangement that no other beats, and nothing outside that is realigned. So the corrected sentence can
  be regrouped with one that's on the list already, and then `changes` shows both.
- **The stretch.** The search for a stretch stops at the nearest confirmed pairing on each side. An edit
  changes no pairing outside the part of the text that it read, but for its neighbors' white space.
- **The tree.** A splice replaces just the pairings that it's given the range of, and keeps every count
  right. The lookups behind `jump`, `doubtful` and `show` find just the right pairings and positions.
- **The journal.** A commit makes or touches the page file only after its journal is saved and
  synced, and doesn't succeed before that. The step that copies a journal into the pages syncs them
  before it removes the journal.

Where those proofs stop:
- They're about the stored sentences, and not the layout that `export` prints. That breaks and
  indentation are kept, and that headings and items start their lines, is only tested.
- For the journal, only the order of the steps is proved. That it holds the whole change, and that the
  next command recovers it after a kill, is only tested.
- They assume that the store's counts are right when it's opened, and that each link leads to the
  node that was written for it (`reads_back` in src/tree.stet). Encoding nodes, reusing pages, saving
  the root and keeping the tree balanced are only tested.
- They take the cost model, a sentence's length and wording, sentence splitting and the rule for what's
  doubtful as given. Those are only tested.
- That `revise` and `replace` find as many of the old sentences as they could, and the right ones among
  those that read the same, is only tested. A sentence that they miss loses its confirmation.
- These are only tested too: `pair` finds the cheapest place for an unmatched sentence; `unconfirm` and
  `pair` realign the right stretches; a command's arguments reach the store unchanged; the list affects
  no pairing; listings print old wording, and in the right order; and an earlier store starts with an
  empty list.

Tested:
- Random edits and corrections are compared with a plain model, which has the list of changes too. They
  repeat and move sentences, skip doubtful pairings, and commit and reopen. Half of the runs spoil every
  stretch first, to show which get realigned.
- The same edits give the same texts and pairings in a store whose list is emptied before each one.
- With confirmed pairings nearby, an edit or a jump reads only a few pages. So does a correction to a
  confirmed pairing, whatever is beside it.
- A store from each earlier format takes a correction.
- Random texts are cut into the headings and sentences that they were made of.
- Random edits to random outlines, under each set of rules and with the white space that earlier releases
  could leave, keep each line's indentation and each other heading and item, and treat a typed break like
  a file's. An inserted heading or item stands apart from its neighbors.
- A `revise` with a store's own export changes nothing, after random edits and corrections of awkward
  text. That's tried on a new store, and on one that an earlier release made, which keeps its own rules.
- A kill, a power cut or a failing disk leaves text, pairings and list all old or all new. Each kind
  of change is simulated with a fault at its file operations, and the built program is killed for real.
- Two commands at once act as if one ran after the other.
- What the commands print, and that damage is reported: a changed byte, a page file that's cut short
  or to nothing, an older page that's put back, and a journal beside pages that aren't its own.

Checked at run time:
- On every read, each page's own checksum, and the checksum and the counts in the link that led to it.
- A journal's checksum, and that the page file's header, if it's whole, is the one from before or
  after that journal's change. If it isn't, neither file is touched.
- Whenever a pairing is made or read, that a confirmed one has nothing on the list of changes.
- On every change, that each diff matches only what's the same, that the diff of sentences gives
  none up that's still there between its neighbors, and that keeping the layout changes only white space.
  The proofs rest on these checks. If one fails, the command panics and saves nothing.

Damage that isn't noticed:
- A command other than `check` notices damage only in the pages that it reads. If all of those are
  from the same older copy, it shows that copy. A whole `pages` file that's put back passes `check`, as
  a restored backup has to.
- A folder that has lost its `pages` file, and has no journal, isn't a store.
- In a store from the first release, an older page isn't noticed if it was put back before that
  store's first change by this one. In one from the second, two changes can cancel out in a link's
  checksum, until that link is written again.
