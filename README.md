# Substitute Parts for Kits

An HTTP service on Postgres for a hobby kit maker whose resistors or capacitors have run out. Engineers record what each position on a board requires, buyers enter parts, and the service finds substitutes position by position. Once an engineer approves, packers get a revised packing list and a correction slip. A packing run sets the list's parts aside, and records what went in the boxes. It can be repeated, to use up its printed slips. NOTES.md has its rules.

## Running it

`stet build` writes tmp/main, and `stet release` writes a release to out/. It needs Postgres 14 or later, and creates its tables as it starts.

    export DATABASE_URL=postgres://USER:PASSWORD@localhost/kits
    export ADMIN_TOKEN=$(openssl rand -hex 16)
    tmp/main &

It listens on 127.0.0.1:8080, unless you set HOST or PORT. If it's called by a domain name, list that in HOSTS.

When you upgrade from a build that has no packing runs, stop that one first. It would offer reserved parts, and wouldn't stop the runs that its changes spoil. Once the new one has started, the old one won't start again.

## An example

This starts from an empty database, so the ids count from 1.

```sh
call() { curl -s "127.0.0.1:8080$2" -H "Authorization: Bearer $1" ${3:+--json "$3"}; echo; }
hire() { call "$ADMIN_TOKEN" /accounts "{\"name\": \"$1\", \"role\": \"$2\"}" | sed 's/.*"token":"\([^"]*\)".*/\1/'; }
engineer=$(hire Eve engineer) buyer=$(hire Bo buyer) packer=$(hire Pat packer)

call "$buyer" /parts '{"sku": "CF-4K7", "stock": 0, "spec": {"kind": "resistor",
  "value": "4k7", "tolerance": "5%", "rating": "0.25W", "lead_spacing": "0.4in"}}'
call "$buyer" /parts '{"sku": "MF-4K75", "description": "blue body", "stock": 800, "spec": {"kind": "resistor",
  "value": "4750", "tolerance": "1%", "rating": "500mW", "lead_spacing": "10.16mm"}}'

call "$engineer" /kits '{"name": "Blinky"}'
call "$engineer" /kits/1/positions '{"label": "R1", "usual_part_id": 1, "requirements": {"kind": "resistor",
  "min_value": "4.3k", "max_value": "5.1k", "min_rating": "125mW", "lead_spacing": "400mil"}}'

call "$buyer" '/parts/1/substitutes?boxes=500'
call "$engineer" /positions/1/approvals '{"part_id": 2, "part_revision": 1, "revision": 1}'
call "$packer" '/kits/1/packing-list.txt?boxes=500'
```

The last call prints the list, and then the slip on a page of its own:

    Packing list: Blinky, 500 boxes

    Per box  Total  SKU      Part                                    Positions
          1    500  MF-4K75  4.75 kΩ ±1% 500 mW resistor, blue body  R1

    Put a correction slip in each box.

    Correction slip: Blinky

    Some parts in this box differ from those in the instructions.

    R1
      Use:         4.75 kΩ ±1% 500 mW resistor, blue body [MF-4K75]
      In place of: 4.7 kΩ ±5% 250 mW resistor [CF-4K7]

To set those 500 resistors aside, start a run:

```sh
call "$packer" /kits/1/runs '{"boxes": 500}'
call "$packer" /runs/1/packing-list.txt
```

To pack 200 more boxes with the same parts and the same slip, repeat it:

```sh
call "$packer" /runs/1/repeat '{"boxes": 200}'
```

## Routes

Each needs a bearer token, apart from `GET /healthz`, which doesn't ask the database. "All" is anyone who has one.

| Route | Who | What it does |
|-|-|-|
| `POST /accounts` | admin | Takes `name` and `role` (`engineer`, `buyer` or `packer`), and shows the `token` once |
| `GET /accounts` | admin | Lists them |
| `POST`, `DELETE /accounts/:id/token` | admin | Replaces or revokes a token |
| `POST /parts` | buyer | Takes `sku`, `spec`, `stock` and an optional `description` |
| `PUT /parts/:id/stock` | buyer | Sets `stock`, the count on the shelf |
| `PUT /parts/:id` | buyer | Corrects `description` and `spec`. A change to either adds one to the part's `revision`, and cancels its approvals |
| `GET /parts`, `/parts/:id` | all | A part shows its `stock`, what's `reserved` for open runs, and the rest as `available`. The list can be narrowed by `sku` or `max_stock` |
| `GET /parts/:id/substitutes` | all | Searches, as described below |
| `POST /kits` | engineer | Takes `name` |
| `GET /kits`, `/kits/:id` | all | Shows kits |
| `POST /kits/:id/positions` | engineer | Takes `label`, `requirements`, and the `usual_part_id` that the instructions name |
| `PUT /positions/:id` | engineer | Takes `requirements`, `usual_part_id` and the current `revision`. A change cancels its approvals |
| `DELETE /positions/:id` | engineer | Removes a position |
| `GET /kits/:id/positions`, `/positions/:id` | all | Shows positions |
| `POST /positions/:id/approvals` | engineer | Takes `part_id`, the `part_revision` that was read, and the position's `revision`. If either isn't current, it's a 409 with `stale_revision` or `stale_part_revision` |
| `DELETE /approvals/:id` | engineer | Withdraws an approval |
| `GET /positions/:id/approvals` | all | Lists them, as `active`, `withdrawn` or `canceled` |
| `GET /kits/:id/packing-list?boxes=N` | all | Returns `lines`, `corrections`, and a `correction_slip` if one is needed |
| `GET /kits/:id/packing-list.txt?boxes=N` | all | The same, to print |
| `POST /kits/:id/runs` | packer | Takes `boxes`, and reserves the parts on the kit's list. It's a 409 with `shortage` if there's no list, or `no_positions` if the kit is empty |
| `POST /runs/:id/repeat` | packer | Takes `boxes`, and starts a new run with that run's parts and slip, as described below |
| `PUT /runs/:id/packed` | packer | Takes `boxes`, the total packed so far, and takes the new boxes' parts out of stock. A total below the last or above the run's is a 409 with `bad_count` |
| `POST /runs/:id/cancel` | packer | Frees what the run still reserves |
| `GET /runs/:id` | all | Shows a run, with the `lines`, `corrections` and `correction_slip` that it started with |
| `GET /runs/:id/packing-list.txt` | all | The same, to print |
| `GET /runs` | all | Lists runs without those three, oldest first. It can be narrowed by `kit_id`, `status` and `part_id` |

A list has up to 100 `items`. Pass its `next` as `after` to get more. An error has a message in `error`, and may have a `code` or a `field`. To retry a write safely, send an `idempotency-key` header.

**Quantities** are text, such as `4.7 kΩ`, `4k7`, `470`, `100nF`, `0.1uF`, `0.25W`, `50V`, `2.54mm`, `0.1in` or `100mil`. A tolerance is like `5%` or `-20/+80%`. A `kind` is `resistor`, `capacitor` or `polarized_capacitor`, and a position of the last kind takes either kind of capacitor.

**A search** lists each position where this part is the usual one or has an active approval, and its `used_as` is `usual` or `substitute`. Each comes with the other parts that fit there and have enough available for `boxes` (1 by default), which may include its usual part. `everywhere` has those that fit all the positions, with enough for them all. Each `found` is a full count, and `parts` has the 10 with the most available, or up to 100 if you pass `show`. Pass `kit_id`, `used_as` or both to narrow the positions, and so `everywhere`.

**A packing list** is the same for every box, and uses as few substitutes as the available stock allows. So the usual part returns by itself once it's back in stock. If some position can't be filled, the reply is a 409 that lists those in `unfilled`.

**A run** is `open` until it's `packed`, `canceled` or `stopped`. After that, reporting or canceling it is a 409 with `run_ended`. An engineer's or a buyer's change always goes through, and stops the open runs that it spoils. `stopped_because` says why:

| Reason | What happened |
|-|-|
| `approval_withdrawn` | The run uses that substitute in that position |
| `part_corrected` | A part that it takes has a new revision |
| `position_changed` | A position of its kit was added, removed or revised |
| `stock_short` | A part's stock was set below its `reserved`. Its runs are stopped, newest first, until the rest fit |

**A repeat** is a new run of the same kit, and the earlier run may be in any status. It has that run's `lines`, with totals for its own boxes, and the same `corrections` and `correction_slip`, word for word. No other part is ever tried, so it can be refused with a 409:

| Code | Why |
|-|-|
| `not_available` | A part hasn't enough available. The message gives the SKU of the first such line |
| `list_outdated` | The kit's labels have changed, a part no longer fits, a substitute isn't actively approved, or the slip would name the wrong positions |

## What's proved, and what isn't

Proved, for every input:
- **Fit.** A part is judged to fit exactly when its whole tolerance range is inside the allowed range, its rating is enough, and its kind and lead spacing are right.
- **Quantities.** Text is only accepted if it's a decimal number and a known unit. It then gives exactly that number times the unit's SI size, and is only refused if that's too fine or too large. So two values compare as the exact fractions that they spell, whatever their prefixes. Each side of an accepted tolerance is exactly the percentage that's written for it, and each field of a spec or of a position's requirements comes from its own text.
  - Only tested: which units and tolerances are accepted, which measures a kind has, and printing a quantity.
- **Search.** The range of values that it asks the database for leaves out no part that fits any of the positions. Of the parts that it's given, a shortlist counts just those that fit and have enough available, and shows the first of them.
  - Only tested: which positions are listed and their `used_as`, the queries, and giving each position its own shortlist.
- **Packing.** Given a kit's rows, a plan has exactly one part for each position, and that part fits. It's the usual part, or else one of the rows is an active approval of that part, for that position, at its current revision. That holds even if a query reads approvals that it shouldn't. No such approval that was read is overlooked, and no route calls the planner with anything but such rows. The plan's lines have just its parts, and its corrections are just the positions whose part isn't the usual one.
  - Only tested: that the queries read all of the kit's rows, as they're stored, and writing the plan as JSON or text.
- **Runs.** Given a run's row, a total is accepted just if the run is open and the total is from its last one up to its boxes, and only the difference counts as newly packed. Given what a part's runs hold, oldest first, those that a new stock count leaves open fit in it, and no more of them would.
  - Only tested: the queries, the changes to stock, and which runs the other three reasons stop.
- **Repeats.** Given a kit's rows and the part that an earlier list has for each label, that list is placed just if it has exactly the kit's labels, and each position then gets its label's part.
  - Only tested: reading those parts from the earlier run, copying its lines and slip, the new totals, refusing a repeat that's short of parts, and leaving the earlier run as it was.

Checked on every packing list, by a check that's proved to be enough (src/optimality.stet):
- A list never asks for more than is available, and no other list needs fewer substitutes. No position gets a substitute while its usual part fits and has enough left.
- A shortage is only reported if no list is possible. It names as few positions as it can, and all the others can be filled.
- The solver itself isn't proved. If its answer failed the check, the request would get a 500. That it always passes is only tested.

Checked on every report that adds boxes, by a check that's proved to be enough (`KitRecords.allows`):
- The run has one part for each of the kit's positions as they are then. It fits, and is the usual part or is actively approved there.
- A report that failed the check would get a 500, and record nothing. That a spoiled run is always stopped first, and that a good one passes, is only tested. So is reading the rows.

Checked on every repeat, by a check that's proved to be enough (`KitRecords.allows_with_slip`):
- It passes the check for a report, above, before it's saved. Its corrections name just the positions whose part isn't the usual one at that moment.
- A repeat that fails the check gets `list_outdated`. That a good one passes is only tested. So are giving the check its rows and the corrections' labels, and that the slip's text names those same positions.

Checked by the database, whichever route or program writes:
- No approval is active for a part that doesn't fit, or for any but the current revisions of its position and its part.
- A position's requirements and usual part can't change without a new revision, and nor can a part's spec or description. So neither changes under an active approval, even if the part would still fit.
- An approval can't be revived, or moved to another position, part or engineer, or to another revision of the position or the part.
- A part's `reserved` is exactly what its open runs need for their unpacked boxes, and is never more than its stock.
- A run's stored list and slip can't be changed or deleted. A run that has ended can't change, and its packed boxes never go down.
- The database doesn't stop another program from spoiling a run, or from recording its boxes.
- The database doesn't stop another program from changing a position's kit or label, or a part's SKU, and their approvals would stay active. No route can do that.

Only tested:
- That the routes accept valid changes, and cancel just the approvals that they should. src/model.tests runs generated work on the server and on a plain model, and compares the searches, approvals, lists, slips, stock and runs after each step.
- Who may do what, that a token is never stored or logged, that nothing is saved with one that's been revoked, and requests that race or are retried.
- That parts and approvals which were stored before there were revisions or runs still work.
- That SKUs, labels and kits' names are unique whatever their case. Those tests need a Postgres that's built with ICU.
- The largest kit, and fifty like it, beside a catalog of 100,000 parts, in test/largest.py. That starting, reporting, stopping and repeating a run of the largest kit each take under two seconds, in test/largest_run.py. Both need Python and psql.
