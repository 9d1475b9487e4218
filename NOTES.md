# Notes

## Open questions
- **What happens to a confirmed pairing when one of its own sentences is edited?** The spec only protects those outside the stretch. Here it loses its confirmation and is realigned, since nobody has checked the new wording.
- **Who confirms a pairing?** Here only an editor does. So a new store is one long stretch, and each edit realigns all of it until something is confirmed.
- **Which matches are doubtful?** Here, every unconfirmed pairing but one sentence against one of about the same length.

## Rules that always hold
1. Every sentence belongs to exactly one pairing, and pairings never cross.
2. Realignment picks the lowest-cost arrangement within its stretch.
3. A pairing that I confirmed stays, until I unconfirm it or someone edits its own sentences.
4. An edit changes only the sentences that I asked it to, and no pairing outside its stretch.
5. A kill or a power cut leaves the old text with the old pairings, or the new with the new. A change that was reported as done stays done.
6. Two editors who work at once don't lose each other's changes, or see half of one.
7. A damaged store is reported, and never shown as if it were my text.
