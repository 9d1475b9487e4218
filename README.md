# bitext

A paged store for an English document and its French translation. It pairs their sentences by
length, lets an editor jump from one language to the other, and after an edit realigns only the
stretch between the nearest confirmed pairings.

## Try it

`stet build` writes the program to tmp/main.

    $ tmp/main tmp/book create sample/handbook.en.txt sample/handbook.fr.txt
    10 English sentences and 10 French in 9 pairings: 0 confirmed, 2 doubtful
    $ tmp/main tmp/book jump en 4
    en 4 = fr 5
      en 4: Wear gloves.
      fr 5: Portez des gants.
    $ tmp/main tmp/book confirm en 1-10
    10 English sentences and 10 French in 9 pairings: 9 confirmed, 0 doubtful
    $ tmp/main tmp/book insert en 4 'Tie back long hair.'
    11 English sentences and 10 French in 10 pairings: 9 confirmed, 1 doubtful
    $ tmp/main tmp/book doubtful
    en 4 = nothing after fr 4 (doubtful: unmatched)
      en 4: Tie back long hair.
    $ tmp/main tmp/book insert fr 5 'Attachez vos cheveux.'
    11 English sentences and 11 French in 10 pairings: 9 confirmed, 0 doubtful

## Commands

Each follows the name of the store, which is a folder. LANGUAGE is `en` or `fr`. SENTENCES is a
number such as `7` or a range such as `7-9`, counted from 1. Text is UTF-8.

| Command | What it does |
|-|-|
| `create ENGLISH FRENCH` | Makes a store from two text files, and aligns them |
| `jump LANGUAGE SENTENCES` | Shows what these sentences are paired with |
| `doubtful`, `show` | List the pairings that need a look, or all of them |
| `insert LANGUAGE NUMBER TEXT` | Adds sentences. The first gets this number |
| `replace LANGUAGE SENTENCES TEXT` | Rewords sentences |
| `delete LANGUAGE SENTENCES` | Removes sentences |
| `export LANGUAGE` | Prints one text, with its layout |
| `revise LANGUAGE FILE` | Takes a new version of a whole text. Only the sentences that differ count as edited |
| `confirm LANGUAGE SENTENCES [--skip-doubtful]` | Keeps their pairings as they are |
| `unconfirm LANGUAGE SENTENCES` | Lets their pairings be realigned again |
| `pair [--en SENTENCES] [--fr SENTENCES]` | Makes and confirms a pairing by hand. One sentence alone is confirmed as unmatched |
| `status`, `check` | Print the counts, or read the whole store for damage |

The exit code is 1 for a request that's refused, 2 for a wrong argument, 3 if a file can't be read or
written, and 4 for a damaged store.

## How it works

- **One tree** (src/tree.stet) holds the pairings in order, and each pairing holds its sentences. A
  link counts the English sentences, French sentences, confirmed pairings and doubtful ones below it.
- **Pages** are 4 KB, with checksums (src/pager.stet). A command saves all that it changed to
  `journal` before it touches `pages` (src/journal.stet). To back a store up, copy the whole folder
  while no command is changing it.
- **An edit** (src/store.stet) reads its stretch, loosens the pairings that it disturbs
  (src/revision.stet), pairs the stretch up again (src/realign.stet), and writes what differs.
- **Costs** follow Gale and Church (src/cost.stet), and the search is exact (src/align.stet).

An exact search takes time that grows with the square of the stretch: about 1 s for 10,000 sentences,
and 25 s and 360 MB for 50,000. With nothing confirmed, `create` and every edit pay that. With
confirmed pairings nearby, an edit takes about 4 ms at either size, and a jump 2 ms.

## What's proved, and what's tested

Proved:
- No arrangement of a stretch's sentences costs less than the one that's picked for them. The cost
  model and the measuring of lengths are only tested.
- Realignment puts each sentence that it's given in exactly one pairing, in order, so pairings never
  cross. It doesn't change, drop or add a confirmed pairing.
- Within the pairings that were read, an edit changes just the sentences that it names, and a pairing
  made by hand changes no text.
- A commit copies its pages into place only after its journal is saved, and the journal is removed
  only after the pages are synced.

Only tested:
- Finding the stretches to realign, deciding which pairings an edit disturbs, and writing the result
  to the tree. Random edits are compared with a plain model.
- That a kill, a power cut or a failing disk leaves all old or all new. Each kind of change is
  simulated with a fault at its file operations, and the built program is killed for real.
- That two commands at once act as if one ran after the other.
- Splitting sentences, which matches are doubtful, and what the commands print.

Checked at run time: each page's checksum, and each node's counts against its parent's, on every read.
