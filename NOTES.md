# Notes

## Open questions about the spec
- **Should a new kit be refused if its name prints like a stored one's?** A kit that was stored as "Blinky" with a zero-width space keeps that name, and the ticket only refuses new names that have such a character. So a new "Blinky" is accepted beside it, and the two print alike.

## Rules that must always hold
1. No part is offered, approved or packed for a position unless its whole tolerance range lies inside the allowed range, its rating is at least the minimum, and its kind and lead spacing are right.
2. A value is the same however it's written: 0.1 µF is 100 nF. Nothing is ever rounded.
3. A packing list has exactly one part for every position, and never asks for more than is available. If that can't be done, there's no list.
4. No substitute is packed unless an engineer's approval of it for that position is still active.
5. Changing a position's requirements, or a part's spec or description, cancels its approvals, and changing them back doesn't restore them.
6. The correction slip names every position whose part differs from the instructions, and no other.
7. A search finds every other part that fits and has enough available.
8. There's a packing list whenever one is possible, and it has as few substitutes as the available stock allows. A repeat keeps the earlier run's substitutes, even if fewer would do.
9. Once the admin is told that a token is revoked or replaced, nothing more is saved with it. A read that had already begun may still be answered.
10. An active approval is for a part exactly as its engineer read it, in both spec and description, even when a correction and an approval arrive together.
11. A search lists every position where the part is usual or actively approved, once each, and no other.
12. A part's `reserved` is exactly what its open runs still need, and never more than its stock, even when requests arrive together or are retried.
13. No box is recorded as packed unless its list has, at that moment, one fitting part for each of the kit's positions, with every substitute actively approved.
14. A run's list and slip never change.
15. A repeat has the same part in each position, and the same slip, as the run that it repeats.
16. Repeating a run never changes that run.
17. When a run starts, repeat or not, its list and slip describe each part that it takes as that part is then, and "In place of" names the position's usual part.
18. No correction is saved over one that its buyer hasn't read, even when they arrive together.
19. No query name or value is silently ignored.

## Other rules
- Lead spacing has to match exactly, so 2.5 mm isn't 2.54 mm.
- A resistor's rating is its watts alone, and a capacitor's is its volts. Anything else, such as a dielectric, goes in the description, for the approving engineer to judge.
- A polarized capacitor is a kind of its own, and only goes in a position that asks for that kind.
- The instructions name a SKU, so correcting a usual part puts nothing on the slip. If it's substituted, "In place of" shows it as corrected, except on a run or a repeat whose slip was written before.
- All the boxes of one list are the same. With 50 of the usual part and 50 of a substitute, a list for 100 boxes is refused.
- Asking for a list reserves nothing. Two kits' lists can count on the same parts until a run is started.
- A part's SKU, a kit's name and a position's label can't be changed. Each is unique whatever its case, and a label only within its kit.
- Only a kit's name is checked for default ignorable code points. An account's name and a part's description may have them.
- Parts and kits can't be deleted. To retire a part, set its stock to 0. Deleting a position deletes its approvals, with their history.
- A position is refused unless its usual part fits it. A buyer's later correction can make that part unfit, and it's then not packed there.
- Giving a position another usual part cancels its approvals, as does loosening its requirements. Sending the same requirements in other units doesn't.
- A part's revision starts at 1, and goes up by one with each correction that changes its spec, its description or both. Setting its stock doesn't change it.
- Any change to a description cancels that part's approvals, even a typo or a space. Sending the same description and spec, in any units, cancels nothing. Correcting a usual part leaves its substitutes' approvals alone.
- An approval is refused for a stale position first, then for a stale part, and then for any other conflict.
- A correction with a stale `revision` gets 409 even if the rest matches what's stored, or its quantities can't be read.
- Parts that were stored before there were revisions are at revision 1, and keep their active approvals.
- A part can be approved while it's out of stock. A position's usual part can't be approved as its substitute.
- An approval stays active after its engineer's token is revoked.
- A name with no `=` in a query counts as empty. An unknown or empty name is refused ahead of a row that doesn't exist, and ahead of a buyer's, an engineer's or a packer's 403. Only the admin's routes give their 403 first.
- A search counts only the positions that it lists, on all of its pages, against what's available of an offered part. A packing list also counts the kit's other uses of it.
- If several choices of substitutes are equally good, any of them may be on the list. So may any of the positions that compete for a part be the one that's reported as unfilled.
- A kit with no positions has an empty list, but can't have a run.
- Only packers start, repeat, report or cancel runs. Any packer may repeat, report or cancel any run, and a run stays open after its packer's token is revoked.
- A run never blocks an engineer or a buyer. Their change stops just the open runs that it spoils, and a run that has ended never changes again.
- Correcting a usual part doesn't stop a run that takes none of it.
- When stock is set below `reserved`, runs are stopped strictly newest first, even if stopping an older one alone would be enough. Newest means the highest id.
- A stopped or canceled run keeps its `packed_boxes`, and those parts don't go back on the shelf.
- An idempotency key of just spaces, or of `""`, counts as empty. Replacing a token runs every time, and ignores any key.
- A report for a run that has ended gets `run_ended`, even if it repeats the total that finished the run. A negative total gets `bad_count`.
- A run shows `stopped_because`, `ended_at` and `correction_slip` as null when it has none. The first line of its text says "boxes" even for one.
- A repeat is judged by the kit as it is now, and not by why the earlier run ended. So a substitute that's been approved again can be repeated. So can a position that's been removed and added again, if its label is written just as it was.
- A part that's been changed and changed back can be repeated. The repeat's `lines` and `corrections` then show the `revision` that the earlier run did.
- A repeat that's both short of parts and outdated gets `not_available`. What the earlier run still reserves isn't available to its repeat.
- A run counts as taking a part in any status, even if no box was packed. A usual part that was substituted everywhere isn't taken.
- A list of runs gets 404 for a `kit_id` or `part_id` that doesn't exist, so that a mistyped id isn't taken for a part that was never packed.
- A quantity is refused unless it's a whole number of µΩ, fF, µW, µV or nm, up to 10^18 of them. A tolerance has up to four decimal places, and goes from -100% to +1000%.
- A search shows up to 100 parts for a position, and the rest are only counted. It gets 507 if about half a million stocked parts, of any kind, have values in its range.
- A kit can have 1,000 positions, and a position 20 active approvals. A part's stock goes up to 10^12, and a list or a run is for up to 10^9 boxes.
