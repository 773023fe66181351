# Notes

## Rules that must always hold
1. No part is offered, approved or packed for a position unless its whole tolerance range lies inside the allowed range, its rating is at least the minimum, and its kind and lead spacing are right.
2. A value is the same however it's written: 0.1 µF is 100 nF. Nothing is ever rounded.
3. A search lists every position where the part is usual or actively approved, once each, and no other. For each, it finds every other part that fits and has enough available.
4. An active approval is for a position and a part exactly as its engineer read them, even when a change and an approval arrive together. So changing the position's requirements, or the part's spec or description, cancels it, and changing them back doesn't restore it.
5. No correction of a part is saved over one that its buyer hasn't read, even when they arrive together.
6. A packing list has exactly one part for every position, and never asks for more than is available. There's a new list whenever that can be done, and it has as few substitutes as the available stock allows.
7. No substitute is listed unless its approval for that position is active. No box is recorded as packed unless its list has, at that moment, one fitting part for each of the kit's positions, with every substitute actively approved.
8. A correction slip names every position whose part differs from the instructions, and no other. When a run starts, repeat or not, its list and slip describe each part that it takes as that part is then, and "In place of" names the position's usual part.
9. A part's `reserved` is exactly what its open runs still need, and never more than its stock, even when requests arrive together or are retried.
10. A run's list and slip never change. A repeat has the same part in each position and the same slip, even if fewer substitutes would do, and changes nothing about the run that it repeats.
11. Once the admin is told that a token is revoked or replaced, nothing more is saved with it. A read that had already begun may still be answered.
12. No query name or value is silently ignored.

## Other rules

### Parts, kits and positions
- Lead spacing has to match exactly, so 2.5 mm isn't 2.54 mm.
- A resistor's rating is its watts alone, and a capacitor's is its volts. Anything else, such as a dielectric, goes in the description, for the approving engineer to judge.
- A polarized capacitor only goes in a position that asks for that kind.
- A part's SKU and a position's label can't be changed. Each is unique whatever its case, and a label only within its kit.
- Parts and kits can't be deleted. To retire a part, set its stock to 0. Deleting a position deletes its approvals, with their history.
- A position is refused unless its usual part fits it. A buyer's later correction can make that part unfit, and it's then not packed there.
- Any difference is a change, even a space in a description or a looser requirement. Sending the same values in other units isn't one.

### Approvals
- A part can be approved while it's out of stock. A position's usual part can't be approved as its substitute.
- Correcting a usual part leaves its substitutes' approvals alone.
- An approval stays active after its engineer's token is revoked.

### Searches and lists
- A search counts only the positions that it lists, on all of its pages, against what's available of an offered part. A packing list also counts the kit's other uses of it.
- Asking for a list reserves nothing. Two kits' lists can count on the same parts until a run is started.
- If several choices of substitutes are equally good, any of them may be on the list. So may any of the positions that compete for a part be the one that's reported as unfilled.
- A kit with no positions has an empty list.
- The instructions name a SKU, so correcting a usual part puts nothing on the slip. If it's substituted, "In place of" shows it as corrected, except on a run or a repeat whose slip was written before.

### Runs
- Any packer may repeat, report or cancel any run, and a run stays open after its packer's token is revoked.
- The newest run, which is the one with the highest id, is the first to be stopped for `stock_short`, even if stopping an older one alone would be enough.
- A stopped or canceled run keeps its `packed_boxes`, and those parts don't go back on the shelf.
- A run shows `stopped_because`, `ended_at` and `correction_slip` as null when it has none. The first line of its text says "boxes" even for one.
- A repeat is judged by the kit as it is now, and not by why the earlier run ended. So it can take a substitute that's been approved again, or a position that's been removed and added again with its label written just as it was. It can also take a part that's been changed and changed back, and then shows the `revision` that the earlier run did.
- What the earlier run still reserves isn't available to its repeat.
- In a list of runs, a run counts as taking a part in any status, even if no box was packed. A usual part that was substituted everywhere isn't taken.

### Refusals
- A name with no `=` in a query counts as empty. An unknown or empty name is refused ahead of a row that doesn't exist, and ahead of a buyer's, an engineer's or a packer's 403. Only the admin's routes give their 403 first.
- An idempotency key of just spaces, or of `""`, counts as empty. Replacing a token runs every time, and ignores any key.
- A correction with a stale `revision` gets 409 even if the rest matches what's stored, or its quantities can't be read.
- An approval is refused for a stale position first, then for a stale part, and then for any other conflict.
- A repeat that's both short of parts and outdated gets `not_available`.
- A list of runs gets 404 for a `kit_id` or `part_id` that doesn't exist, so that a mistyped id isn't taken for a part that was never packed.

### Limits
- A quantity is refused unless it's a whole number of µΩ, fF, µW, µV or nm, up to 10^18 of them. A tolerance has up to four decimal places, and goes from -100% to +1000%.
- A search gets 507 if about half a million stocked parts, of any kind, have values in its range.
- A kit can have 1,000 positions, and a position 20 active approvals. A part's stock goes up to 10^12, and a list or a run is for up to 10^9 boxes.
