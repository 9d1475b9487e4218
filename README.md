# bitext

bitext is for two editors who keep an English document and its French translation in step. It stores
both texts, pairs their sentences by length, and lets an editor jump from one language to the other.
It also tells each editor what the other has changed.

bitext calls a pairing *doubtful* if it needs a look, and an editor *confirms* those that are right.
After an edit, bitext pairs up again only the *stretch* between the nearest confirmed pairings.

## Try it

`stet build` writes the program to tmp/main. Run the examples on this page in order, in bash. First
make a store, which is a folder, and look up a sentence:

    $ tmp/main tmp/book create sample/handbook.en.txt sample/handbook.fr.txt
    10 English sentences and 10 French in 9 pairings: 0 confirmed, 2 doubtful
    $ tmp/main tmp/book jump en 4
    en 4 = fr 5
      en 4: Wear gloves.
      fr 5: Portez des gants.
    $ tmp/main tmp/book confirm en 1-10
    10 English sentences and 10 French in 9 pairings: 9 confirmed, 0 doubtful

An edit goes on the list of changes, with the wording from before. Here the English editor changes a
number, and the French editor asks what has changed:

    $ tmp/main tmp/book replace en 7 'Then call Dr. Roy on extension 999.'
    10 English sentences and 10 French in 9 pairings: 8 confirmed, 1 doubtful
    $ tmp/main tmp/book changes en
    en 7 = fr 8 (doubtful: en changed)
      en 7: Then call Dr. Roy on extension 999.
      fr 8: Appelez ensuite le Dr Roy au poste 214.
      was en: Then call Dr. Roy on extension 214.

The French editor brings the translation into line and confirms it, which takes it off the list:

    $ tmp/main tmp/book replace fr 8 'Appelez ensuite le Dr Roy au poste 999.'
    10 English sentences and 10 French in 9 pairings: 8 confirmed, 1 doubtful
    $ tmp/main tmp/book confirm fr 8
    10 English sentences and 10 French in 9 pairings: 9 confirmed, 0 doubtful

**Look just before you confirm.** `confirm` and `pair` also clear a change that was made since you last
looked, and the old wording is then gone for good. To confirm a long range, add `--skip-doubtful`, which
leaves the list alone.

## Commands

Each command follows the name of the store. LANGUAGE is `en` or `fr`. SENTENCES is a number such as `7`
or a range such as `7-9`, counted from 1. Text is UTF-8.

| Command | What it does |
|-|-|
| `create ENGLISH FRENCH` | Makes a store from two text files, and aligns them |
| `jump LANGUAGE SENTENCES` | Shows what these sentences are paired with |
| `doubtful`, `show` | List the pairings that need a look, or all of them |
| `changes [LANGUAGE]` | Lists the pairings where either language has changed, or where this one has |
| `insert LANGUAGE NUMBER TEXT` | Adds sentences. The first gets this number |
| `replace LANGUAGE SENTENCES TEXT` | Rewords sentences |
| `correct LANGUAGE NUMBER TEXT` | Fixes a typo in one sentence, without making work for the other editor. TEXT has to be one sentence |
| `delete LANGUAGE SENTENCES` | Removes sentences |
| `export LANGUAGE` | Prints one text, with its layout |
| `revise LANGUAGE FILE` | Takes a new version of a whole text. Only the sentences that differ count as edited |
| `confirm LANGUAGE SENTENCES [--skip-doubtful]` | Keeps their pairings as they are, and takes them off the list of changes |
| `unconfirm LANGUAGE SENTENCES` | Lets their pairings be realigned again |
| `pair [--en SENTENCES] [--fr SENTENCES]` | Makes and confirms a pairing by hand. One sentence alone is confirmed as unmatched |
| `status`, `check` | Print the counts, or read the whole store for damage |

The exit code is 1 for a request that's refused, 2 for a wrong argument, 3 if a file can't be read or
written, and 4 for a damaged store. NOTES.md has the finer rules.

## Tips

**If a sentence is cut before a number, wrap its line differently.** A line that starts with a number
such as `214.` is taken for a list item, even where wrapping put that number there.

**To add at the end of a list or a paragraph, `replace` its last sentence** with that sentence and the
new one. `insert` would put the text after the break.

    $ tmp/main tmp/list create sample/gear.en.txt sample/gear.fr.txt
    3 English sentences and 3 French in 3 pairings: 0 confirmed, 0 doubtful
    $ tmp/main tmp/list replace en 2 $'- Boots.\n- Goggles.'
    4 English sentences and 3 French in 3 pairings: 0 confirmed, 1 doubtful
    $ tmp/main tmp/list export en
    - Gloves.
    - Boots.
    - Goggles.

    Start the press.

**Nothing is paired across a confirmed unmatched sentence,** since it holds its place in both texts.
Here a note that needs no translation ends up between a new sentence and its French:

    $ tmp/main tmp/book insert en 3 'A copy in large print is kept at the front desk.'
    11 English sentences and 10 French in 10 pairings: 9 confirmed, 1 doubtful
    $ tmp/main tmp/book pair --en 3
    11 English sentences and 10 French in 10 pairings: 10 confirmed, 0 doubtful
    $ tmp/main tmp/book insert fr 3 'Posez des questions.'
    11 English sentences and 11 French in 11 pairings: 10 confirmed, 1 doubtful
    $ tmp/main tmp/book insert en 3 'Ask questions.'
    12 English sentences and 11 French in 12 pairings: 10 confirmed, 2 doubtful
    $ tmp/main tmp/book pair --en 3 --fr 3
    bitext: a confirmed pairing is in the way: en 4 = nothing after fr 2

To get round that, unconfirm the unmatched sentence, pair its neighbors, and confirm it again:

    $ tmp/main tmp/book unconfirm en 4
    12 English sentences and 11 French in 11 pairings: 9 confirmed, 2 doubtful
    $ tmp/main tmp/book pair --en 3 --fr 3
    12 English sentences and 11 French in 11 pairings: 10 confirmed, 1 doubtful
    $ tmp/main tmp/book pair --en 4
    12 English sentences and 11 French in 11 pairings: 11 confirmed, 0 doubtful

**Confirm as you go in a long text.** Pairing up a stretch takes about 1 s for 10,000 sentences, and 25 s
and 400 MB for 50,000. With confirmed pairings nearby, an edit takes a few milliseconds.

**To back a store up,** copy its whole folder while no command is changing it. To restore it, replace
the whole folder.

**An older store keeps its own rules for where a sentence ends,** even in new text. To get the latest
ones, `export` both texts and `create` a new store, which starts with nothing confirmed.

## What's proved, and what's only tested

The proofs are about a request that succeeds, up to the point where it's committed. Here an edit is an
`insert`, a `replace`, a `delete` or a `revise`. These things are proved:

- Each sentence is in exactly one pairing, in order, so pairings never cross.
- A new store gets the cheapest pairings, where the cost measures how unlikely their lengths and shapes
  are. So does each stretch where an edit changes the text. A stretch that no change is in or next to
  keeps its pairings.
- `insert`, `replace`, `correct` and `delete` change just the sentences that they name, and the white
  space of the one on each side. `revise` leaves just the sentences of its file. No edit changes the
  other language's text, and `confirm`, `unconfirm` and `pair` change neither text.
- An edit by number keeps each confirmed pairing whose sentences it doesn't name or come between. No edit
  leaves a wording confirmed that wasn't confirmed against that translation.
- `confirm` and `unconfirm` change the confirmation of just the pairings that they're asked to. `pair`
  confirms the sentences that it's given, and keeps every confirmed pairing.
- An edit marks all new wording as new, and hands the old wording on as NOTES.md says. `confirm` and
  `pair` clear the entries of just the sentences that they confirm, and `changes` finds just the
  pairings that have entries.
- A correction changes no confirmation and no entry on the list. It realigns only its own stretch, and
  nothing if its pairing is confirmed.
- The lookups behind `jump`, `doubtful` and `show` find just the right pairings.
- A commit touches the page file only after its journal is safely on disk.

The proofs assume that the tree's counts start out right, and that its pages read back as they were
written. They take the costs, the splitting into sentences and the rule for what's doubtful as given.

Those assumptions are only tested, and so is all of this:

- A valid request is accepted, and prints what it should. The examples above are run as a test.
- `export` keeps breaks and indentation, and headings and list items start their lines.
- `revise` and `replace` find as many of the old sentences as they can. One that they miss loses its
  confirmation.
- `unconfirm` and `pair` realign the right stretches, `pair` finds the cheapest place for an unmatched
  sentence, and the list of changes affects no pairing.
- A kill, a power cut or a failing disk leaves a store all old or all new, and two commands at once act
  as if one ran after the other.
- A store from each earlier release can be read and changed, and damage is reported.

A few rules are checked on every call, and the proofs rest on that. If a comparison of two texts matches
sentences that differ or gives up one that's still in its place, or if keeping the layout would reword a
sentence, the command panics and saves nothing.

A command notices damage only in the pages that it reads, and `check` reads them all. A whole older
`pages` file that's put back passes `check`, as a restored backup has to.

## Finding your way in the code

- src/main.stet is the command, and src/store.stet carries out each request.
- src/tree.stet holds the pairings and their sentences in one tree, which src/pager.stet keeps in 4 KB
  pages and commits through src/journal.stet.
- src/revision.stet works out which pairings an edit disturbs, and src/work_list.stet what goes on the
  list. src/realign.stet then pairs the stretch up again, by Gale and Church's costs (src/cost.stet).
- src/prose.stet cuts text into sentences, and src/layout.stet decides the white space between them.
- src/releases.stet says what each release wrote.

`stet prove` checks the proofs, and `stet test --scripts` runs the tests.
