# Reviews

## 2027-01-07, at 5af777f (after repeats)

**No bug found.** Tried on the running server, with Postgres:
- About 21,000 random steps against a separate model with brute-force lists: positions, approvals, corrections, stock, searches, runs, repeats, reports and cancellations. Every answer agreed. Another 12,000 lists, for 40-position kits with tight stock, gave no 500.
- Odd quantities, tolerances, names, SKUs, counts, query values and idempotency keys. Strangers and each wrong role on the routes that change runs.
- Up to eight packers starting, repeating and reporting at once, on kits of 20 to 1,000 positions, while stock was set and an approval withdrawn. Every change went through, in 3 s or less.
- Killing the server while six packers repeated and reported, and then retrying with the same keys. Stock and `reserved` came out exact, and the first run was unchanged.
- The limits: 10^9 boxes of 1,000 positions, and one withdrawal that stops 400 open runs of 1,000 parts each (14 s). A search takes 3 s with 350,000 parts in its range, and gets the documented 507 with 450,000.
- Direct SQL writes against the database's rules.

### For the owner to decide
Each was seen. None breaks a written rule, but each could hurt someone. The worst is first.

1. **A repeat can print a slip that's known to be wrong.** This is the second open question in NOTES.md.
   - C1 asks for a `polarized_capacitor`, and a run takes the plain substitute S. A buyer corrects S to polarized, and an engineer approves it again. The repeat gets 201, and its slip calls S a plain capacitor. A fresh list adds "This part is polarized. Match its + and - leads to the board."
   - S is corrected from 100 nF to 1 µF, C1 is revised to take 1 µF with a new usual part, and S is approved again. The repeat gets 201. Its list and slip say "100 nF" for the 1 µF part, and "In place of" names a SKU that's no longer the usual one.
   - Nothing in the reply tells the packer. Should such a repeat be refused?
2. **A usual part that turns out to be polarized gets no slip.** C1 asks for a `polarized_capacitor`, and its usual part is corrected from plain to polarized. The list takes it with no slip, though the instructions may have been written for a part that goes in either way around. Should the builder be warned?
3. **Boxes that were packed before a run stopped, but not yet reported, can't be recorded.** A run for 100 boxes is open, and a buyer edits its part's description. A report of 80 gets `run_ended`. The part still shows all 500 as available until someone recounts, and no run records those boxes. Should a stopped run take a last report?
4. **An empty `idempotency-key` counts as a key when a run is started, repeated, reported or canceled.** Other writes, such as setting stock, refuse it with 400 `odd_key`. Two repeats for 50 boxes, each with the empty header, both get 201 with the same run, and only 50 boxes' parts are reserved. That packer's other writes with the empty header then get `key_reused`. A client that leaves the header blank by mistake would meet this. Should these routes refuse it too?
5. **Removing a position erases who approved its substitutes,** even if a run took them. Its approvals then get 404, so a later inquiry into those boxes can't find the engineer. Should that history be kept?
6. **Another program that writes to the database** can change a position's label with its approvals still active, or add a `run_pick` row to a run that has ended. No route does either. Should the database refuse them?

## 2027-01-07, at 8ea91ba (where the review above didn't look)

**No bug found.** Tried on the running server, with Postgres 15:
- Two copies of the server, started together on an empty schema, with up to 40 packers on shared parts while a buyer and an engineer made changes. None got a 5xx, and stock came out exact. The slowest start took 23 s, and the slowest change 4 s.
- Cutting 245 busy database connections while six packers retried with their keys, and holding a part's lock past a request's 30 s. No run was lost or doubled, and stock and `reserved` came out exact.
- Revoking a token while its writes waited on a lock. Nothing was saved after the admin's reply.
- Upgrading data that the builds at 7cb6920 and 4af8076 wrote, repeating an older build's run, rolling back, and a dump and restore. Lists and slips stayed the same.
- A history of 100,000 runs with 40 positions each. Once Postgres had analyzed the tables, listing, repeating and stopping those runs took 0.02 s or less. Just after the bulk load, one list by `kit_id` and `part_id` took 18 s.
- One withdrawal that stops 3,000 open runs of 40 positions (2 s), and one that stops 997 of 1,000 positions (22 s, of the 30 s that a request has).
- One key on different routes, runs and packers. Paging through 3,000 runs, and a search's 195 positions. Repeated and unknown JSON fields, SKUs that look like query syntax, and slips in other scripts.

### For the owner to decide
Each was seen, and none breaks a written rule. The worst is first. The six above are still open.

1. **One buyer can undo another's correction without knowing, and an unsafe part is then packed.** C1 needs 25 V, and its usual part is recorded as 50 V. Bo reads the part. Al corrects it to 16 V, and the kit's list is rightly refused. Bo then changes the description, which means sending the spec too, as he read it. That gets 200, the part is 50 V again, and a run that takes it gets 201. No engineer is asked, since it's the usual part. Sending `revision` with a correction gets 400. Should a correction name the revision that was read, as a change to a position does?
2. **A stock count that's taken during a run counts its unreported boxes twice.** A run is for 100 boxes with one piece each, and 80 are packed but not yet reported.
   - With stock 500, a buyer counts 420 on the shelf and sets that. The report of 80 then leaves stock at 340.
   - With stock 100, the true count of 20 stops the run for `stock_short`, though it has all that it needs. The report of 80 gets `run_ended`.
   - It goes the other way too. A buyer reads 500, the 80 are reported, and the buyer sets 1,500 for a delivery of 1,000. Stock is now 80 too high.
   - Should buyers be able to add to stock, or say which count they're replacing?
3. **A retried start shows a stopped run as `open`.** A packer starts a run, its approval is withdrawn, and the packer retries with the same key. That gets 201, `open`, and the list with the withdrawn substitute. Giving the first reply is deliberate, but this one lacks the `x-already-done` header that a retried stock count has, so nothing says that it's old. Should a retry be marked, or show the run as it is now?
4. **Two kits can have names that look the same.** "Blinky" is accepted again with a zero-width space or a soft hyphen in it, as pasted text may have, and so is a name that's only a zero-width space. A printed list names its kit by name alone, and a kit can't be renamed or deleted. Should such names be refused?
5. **A misspelled query name is ignored.** `GET /runs?partid=1` lists every run, as does an empty `part_id=`, so they all seem to have taken that part. A search with `box=99999` is answered for one box. Should these get 400, as an unknown field in a body does?

## Settled since
The owner's ticket "Five faults" settled cases 1 and 4 of the first review, and 1, 4 and 5 of the second. The others stay as they are, and README.md warns of the first review's 3 and the second's 2 and 3.
