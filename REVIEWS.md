# Reviews

## 2027-01-07, at 5af777f (after repeats)

**No bug found.** Tried on the running server, with Postgres:
- About 21,000 random steps against a separate model with brute-force lists: positions, approvals, corrections, stock, searches, runs, repeats, reports and cancellations. Every answer agreed. Another 12,000 lists, for 40-position kits with tight stock, gave no 500.
- Odd quantities, tolerances, names, SKUs, counts, query values and idempotency keys. Strangers and each wrong role on the routes that change runs.
- Up to eight packers starting, repeating and reporting at once, on kits of 20 to 1,000 positions, while stock was set and an approval withdrawn. Every change went through, in 3 s or less.
- Killing the server while six packers repeated and reported, and then retrying with the same keys. Stock and `reserved` came out exact, and the first run was unchanged.
- The limits: 10^9 boxes of 1,000 positions, and one withdrawal that stops 400 open runs of 1,000 parts each (14 s). A search takes 3 s with 350,000 parts in its range, and gets the documented 507 with 450,000.
- Direct SQL writes against the database's rules.

### For the owner to decide
Each was seen. None breaks a written rule, but each could hurt someone. The worst is first.

1. **A repeat can print a slip that's known to be wrong.** This is the second open question in NOTES.md.
   - C1 asks for a `polarized_capacitor`, and a run takes the plain substitute S. A buyer corrects S to polarized, and an engineer approves it again. The repeat gets 201, and its slip calls S a plain capacitor. A fresh list adds "This part is polarized. Match its + and - leads to the board."
   - S is corrected from 100 nF to 1 µF, C1 is revised to take 1 µF with a new usual part, and S is approved again. The repeat gets 201. Its list and slip say "100 nF" for the 1 µF part, and "In place of" names a SKU that's no longer the usual one.
   - Nothing in the reply tells the packer. Should such a repeat be refused?
2. **A usual part that turns out to be polarized gets no slip.** C1 asks for a `polarized_capacitor`, and its usual part is corrected from plain to polarized. The list takes it with no slip, though the instructions may have been written for a part that goes in either way around. Should the builder be warned?
3. **Boxes that were packed before a run stopped, but not yet reported, can't be recorded.** A run for 100 boxes is open, and a buyer edits its part's description. A report of 80 gets `run_ended`. The part still shows all 500 as available until someone recounts, and no run records those boxes. Should a stopped run take a last report?
4. **An empty `idempotency-key` counts as a key when a run is started, repeated, reported or canceled.** Other writes, such as setting stock, refuse it with 400 `odd_key`. Two repeats for 50 boxes, each with the empty header, both get 201 with the same run, and only 50 boxes' parts are reserved. That packer's other writes with the empty header then get `key_reused`. A client that leaves the header blank by mistake would meet this. Should these routes refuse it too?
5. **Removing a position erases who approved its substitutes,** even if a run took them. Its approvals then get 404, so a later inquiry into those boxes can't find the engineer. Should that history be kept?
6. **Another program that writes to the database** can change a position's label with its approvals still active, or add a `run_pick` row to a run that has ended. No route does either. Should the database refuse them?
