# Substitute Parts for Kits

This is an HTTP service for a hobby kit maker who still has boxes to fill when a resistor or a capacitor runs out. It finds stocked parts that can safely take the missing one's place, and keeps its data in Postgres.

Engineers record what each *position* on a kit's circuit board requires, and the *usual part* that the printed instructions name for it. Buyers enter parts and their stock, and the service finds substitutes position by position. Once an engineer approves a substitute, packers get a revised packing list, and a *correction slip* that tells the builder what differs from the instructions. A packing *run* sets a list's parts aside and records what went in the boxes, and it can be repeated to use up its printed slips. NOTES.md has the rules that must always hold, and the smaller ones that this page leaves out.

## Running it

`stet build` writes tmp/main, and `stet release` writes a release to out/. The service needs a database on Postgres 14 or later, and creates its tables as it starts. ADMIN_TOKEN is the token of the admin, who adds everyone else's account.

    stet build
    export DATABASE_URL=postgres://USER:PASSWORD@localhost/kits
    export ADMIN_TOKEN=$(openssl rand -hex 16)
    tmp/main &

It listens on 127.0.0.1:8080, unless you set HOST or PORT. If it's called by a domain name, list that in HOSTS.

When you upgrade from a build that has no packing runs, stop that one first. It would offer reserved parts, and wouldn't stop the runs that its changes spoil. Once the new one has started, the old one won't start again. Parts that were stored before there were revisions are at revision 1, and keep their active approvals.

## An example

A kit needs a 4.7 kΩ resistor that has run out. These calls find a substitute, approve it and print the list for 500 boxes. Run them in the shell that started the service, on an empty database, so that the ids count from 1.

```sh
call() { curl -s "127.0.0.1:8080$2" -H "Authorization: Bearer $1" ${3:+--json "$3"}; echo; }
hire() { call "$ADMIN_TOKEN" /accounts "{\"name\": \"$1\", \"role\": \"$2\"}" | sed 's/.*"token":"\([^"]*\)".*/\1/'; }
engineer=$(hire Eve engineer) buyer=$(hire Bo buyer) packer=$(hire Pat packer)

call "$buyer" /parts '{"sku": "CF-4K7", "stock": 0, "spec": {"kind": "resistor",
  "value": "4k7", "tolerance": "5%", "rating": "0.25W", "lead_spacing": "0.4in"}}'
call "$buyer" /parts '{"sku": "MF-4K75", "description": "blue body", "stock": 800, "spec": {"kind": "resistor",
  "value": "4750", "tolerance": "1%", "rating": "500mW", "lead_spacing": "10.16mm"}}'

call "$engineer" /kits '{"name": "Blinky"}'
call "$engineer" /kits/1/positions '{"label": "R1", "usual_part_id": 1, "requirements": {"kind": "resistor",
  "min_value": "4.3k", "max_value": "5.1k", "min_rating": "125mW", "lead_spacing": "400mil"}}'

call "$buyer" '/parts/1/substitutes?boxes=500'
call "$engineer" /positions/1/approvals '{"part_id": 2, "part_revision": 1, "revision": 1}'
call "$packer" '/kits/1/packing-list.txt?boxes=500'
```

The last call prints the list, and then the slip on a page of its own:

    Packing list: Blinky, 500 boxes

    Per box  Total  SKU      Part                                    Positions
          1    500  MF-4K75  4.75 kΩ ±1% 500 mW resistor, blue body  R1

    Put a correction slip in each box.

    Correction slip: Blinky

    Some parts in this box differ from those in the instructions.

    R1
      Use:         4.75 kΩ ±1% 500 mW resistor, blue body [MF-4K75]
      In place of: 4.7 kΩ ±5% 250 mW resistor [CF-4K7]

To set those 500 resistors aside, start a run:

```sh
call "$packer" /kits/1/runs '{"boxes": 500}'
call "$packer" /runs/1/packing-list.txt
```

To pack 200 more boxes with the same parts and the same slip, repeat it:

```sh
call "$packer" /runs/1/repeat '{"boxes": 200}'
```

## Routes

Each route needs a bearer token, apart from `GET /healthz`, which doesn't ask the database. "All" is anyone who has one.

| Route | Who | What it does |
|-|-|-|
| `POST /accounts` | admin | Takes `name` and `role` (`engineer`, `buyer` or `packer`), and shows the `token` once |
| `GET /accounts` | admin | Lists them |
| `POST`, `DELETE /accounts/:id/token` | admin | Replaces or revokes a token |
| `POST /parts` | buyer | Takes `sku`, `spec`, `stock` and an optional `description` |
| `PUT /parts/:id/stock` | buyer | Sets `stock`, the count on the shelf. It needs no revision |
| `PUT /parts/:id` | buyer | Takes `description`, `spec` and the `revision` that was read. If that isn't current, it's a 409 with `stale_part_revision`, and nothing changes. A new description or spec adds one to the part's `revision`, which starts at 1, and cancels its approvals |
| `GET /parts`, `/parts/:id` | all | A part shows its `stock`, what's `reserved` for open runs, and the rest as `available`. The list can be narrowed by `sku` or `max_stock` |
| `GET /parts/:id/substitutes` | all | Searches, as described below |
| `POST /kits` | engineer | Takes `name`, as described below |
| `GET /kits`, `/kits/:id` | all | Shows kits |
| `POST /kits/:id/positions` | engineer | Takes `label`, `requirements`, and the `usual_part_id` that the instructions name |
| `PUT /positions/:id` | engineer | Takes `requirements`, `usual_part_id` and the current `revision`. A change cancels its approvals |
| `DELETE /positions/:id` | engineer | Removes a position |
| `GET /kits/:id/positions`, `/positions/:id` | all | Shows positions |
| `POST /positions/:id/approvals` | engineer | Takes `part_id`, the `part_revision` that was read, and the position's `revision`. If either isn't current, it's a 409 with `stale_revision` or `stale_part_revision` |
| `DELETE /approvals/:id` | engineer | Withdraws an approval |
| `GET /positions/:id/approvals` | all | Lists them, as `active`, `withdrawn` or `canceled` |
| `GET /kits/:id/packing-list?boxes=N` | all | Returns `lines`, `corrections`, and a `correction_slip` if one is needed |
| `GET /kits/:id/packing-list.txt?boxes=N` | all | The same, to print |
| `POST /kits/:id/runs` | packer | Takes `boxes`, and reserves the parts on the kit's list. It's a 409 with `shortage` if there's no list, or `no_positions` if the kit is empty |
| `POST /runs/:id/repeat` | packer | Takes `boxes`, and starts a new run with that run's parts and slip, as described below |
| `PUT /runs/:id/packed` | packer | Takes `boxes`, the total packed so far, and takes the new boxes' parts out of stock. A total below the last or above the run's is a 409 with `bad_count` |
| `POST /runs/:id/cancel` | packer | Frees what the run still reserves |
| `GET /runs/:id` | all | Shows a run, with the `lines`, `corrections` and `correction_slip` that it started with |
| `GET /runs/:id/packing-list.txt` | all | The same, to print |
| `GET /runs` | all | Lists runs without those three, oldest first. It can be narrowed by `kit_id`, `status` and `part_id` |

A list has up to 100 `items`. Pass `limit` for fewer, and its `next` as `after` to get more. On every route but `/healthz`, a query name that the route doesn't take, or one with an empty value, gets 400 with that name as `field`. An error has a message in `error`, and may have a `code` or a `field`. To retry a write safely, send an `idempotency-key` header. An empty one gets 400 `odd_key`.

**Quantities** are text, such as `4.7 kΩ`, `4k7`, `470`, `100nF`, `0.1uF`, `0.25W`, `50V`, `2.54mm`, `0.1in` or `100mil`. A tolerance is like `5%` or `-20/+80%`. A `kind` is `resistor`, `capacitor` or `polarized_capacitor`, and a position of the last kind takes either kind of capacitor.

**A kit's name** is unique whatever its case, and can't be changed. A new one gets 400 if it has any of Unicode's default ignorable code points, such as a zero-width space, a soft hyphen, a joiner or a variation selector. Letters that merely look alike, such as a Latin A and a Cyrillic А, aren't caught, and nor is a blank that Unicode doesn't count as ignorable, such as the Braille one. Kits that are already stored keep their names, and a stored name that has an invisible character doesn't block the same name without it. An account's name and a part's description may have such characters.

**A search** lists each position where this part is the usual one or has an active approval, and its `used_as` is `usual` or `substitute`. Each comes with the other parts that fit there and have enough available for `boxes` (1 by default), which may include its usual part. `everywhere` has those that fit all the positions, with enough for them all. Each `found` is a full count, and `parts` has the 10 with the most available, or up to 100 if you pass `show`. Pass `kit_id`, `used_as` or both to narrow the positions, and so `everywhere`.

**A packing list** is the same for every box, and uses as few substitutes as the available stock allows. So the usual part returns by itself once it's back in stock. If some position can't be filled, the reply is a 409 that lists those in `unfilled`.

**A run** is `open` until it's `packed`, `canceled` or `stopped`. After that, any report or cancellation is a 409 with `run_ended`, even one that repeats its last total. A run never blocks an engineer's or a buyer's change, which stops the open runs that it spoils. `stopped_because` says why:

| Reason | What happened |
|-|-|
| `approval_withdrawn` | The run uses that substitute in that position |
| `part_corrected` | A part that it takes has a new revision |
| `position_changed` | A position of its kit was added, removed or revised |
| `stock_short` | A part's stock was set below its `reserved`. Its runs are stopped, newest first, until the rest fit |

**Report before a count or a change.** A part's `stock` includes the pieces in boxes that are packed but not yet reported. So packers should report before a buyer counts the shelf, or the report takes those pieces off a second time. They should also report before a planned change stops their run, since a stopped run takes no more reports.

**A retry gets its first reply, even if the run has since ended.** That's so for a day after a start, a repeat, a report or a cancellation succeeds with an `idempotency-key`. So a retried start may say `open` for a run that's been stopped. `GET /runs/:id` shows it as it is now.

**A repeat** is a new run of the same kit, and the earlier run may be in any status. It has that run's `lines`, with totals for its own boxes, and the same `corrections` and `correction_slip`, word for word. No other part is ever tried, so it can be refused with a 409:

| Code | Why |
|-|-|
| `not_available` | A part hasn't enough available. The message gives the SKU of the first such line |
| `list_outdated` | The kit's labels have changed, a part no longer fits, a substitute isn't actively approved, or the slip would name the wrong positions. Or a part that it takes has another spec or description than its line shows, or an "In place of" names a part that's no longer that position's usual one. The wording of a usual part that it doesn't take isn't checked |

## What's proved, and what's only tested

The proofs are about the decisions that the service makes from a request's text and from stored rows. For every rule below, the work around those decisions is only tested: reading and saving the right rows, handing them to the proved code, and writing its answer as JSON or as a printed list and slip, with their totals.

### Proved for every input
- **Fit.** A part is judged to fit exactly when its whole tolerance range is inside the allowed range, its rating is enough, and its kind and lead spacing are right.
- **Quantities.** A quantity is only accepted as a decimal number and a known unit, and is read with no rounding, so values compare exactly whatever their prefixes. Such a quantity is only refused if it's too fine or too large. Each side of an accepted tolerance is exactly the percentage that's written for it, and no field of a spec or of a position's requirements is read from another field's text.
- **Searches.** The range of values that's searched leaves out no part that fits. Of the parts in that range, a search counts just those that fit and have enough available, and shows only those.
- **New lists.** A new list, including a new run's, has exactly one part for each position. That part fits, and is the usual part or has an active approval for the position's current revision. No such approval is overlooked. The list's `corrections` are just the positions whose part isn't the usual one. When a run starts, its `lines` and `corrections` have the current spec and description of each part that it takes, and each `in_place_of` is its position's usual part.
- **Counts.** A reported total is accepted exactly when the run is open and the total is from its last one up to its boxes. Only the difference counts as newly packed. When a part's stock is set, the runs that are chosen to stay open fit in it, and are as many of the oldest as can.

### Checked on every call
Each of these checks is proved to let nothing through that breaks its rule. That a good list passes is only tested.
- **The choice of parts.** A new list never asks for more than is available, and no other list needs fewer substitutes. No position gets a substitute while its usual part fits and has enough left. A shortage is only reported if no list is possible, and it names as few positions as it can, and all the others can be filled. The solver that chooses isn't proved, and if its answer failed the check in src/optimality.stet, the request would get a 500.
- **Repeats.** An earlier list is only accepted for a repeat if none of the reasons for `list_outdated` above applies, and each position then gets the part that the earlier list has for its label. src/old_lists.stet makes that decision. Reading the labels from the earlier run's `lines` is only tested.
- **Packed boxes.** A report only adds boxes if the run has one part for each of the kit's positions as they are then, and each part fits and is usual or actively approved there. A report that failed this check would get a 500, and record nothing.

### Checked by the database
These hold whichever route or program writes, and aren't proved.
- No approval is active for a part that doesn't fit, or for any but the current revisions of its position and its part.
- A position's requirements and usual part can't change without a new revision, and nor can a part's spec or description. So neither changes under an active approval, even if the part would still fit.
- An approval can't be revived, or moved to another position, part, engineer or revision.
- A part's `reserved` is exactly what its open runs need for their unpacked boxes, and is never more than its stock.
- A run's stored list and slip can't be changed or deleted. Its packed boxes never go down, and once it has ended, its status and counts can't change.

The database doesn't stop another program from spoiling a run without stopping it, recording a spoiled run's boxes, or adding to the parts that an ended run is recorded as taking. Nor does it stop one from changing a position's kit or label, or a part's SKU, which would leave their approvals active. No route does any of that.

### Only tested
Everything else is only tested. Much of it is covered by src/model.tests, which runs generated work on the server and on a plain model, and compares the two after each step.
- **What's accepted.** Tests cover which units and tolerances are accepted for each kind of part, and that different specs are never written alike. They cover the limits on names, and that no route ignores a query name or value.
- **Searches.** Tests cover which positions are listed and their `used_as`, that each is shown its own results, and that the most available parts come first.
- **Changes.** Tests cover that valid changes are accepted, and that each cancels just the approvals and stops just the runs that it should. They cover that a correction is only saved over the revision that its buyer read.
- **Runs.** Tests cover that a run saves and reserves the parts on its list, and that a report takes them out of stock. They cover that a repeat copies the lines and slip, is refused if it's short of parts, and leaves the earlier run as it was.
- **Callers.** Tests cover who may do what, that a token is never stored or logged, that nothing is saved with one that's been revoked, and requests that race or are retried.
- **Upgrades.** Tests cover that the parts, approvals, runs and idempotency keys that earlier builds stored still work.
- **Size.** Scripts run the largest kit, and fifty like it, beside a catalog of 100,000 parts. Starting, reporting, stopping and repeating a run of the largest kit each have to take under two seconds.

To check all of this, run `stet prove --thorough` and then `stet test --thorough --scripts`. The tests of upper and lower case need a Postgres that's built with ICU, and the scripts in test/ need Python and psql.
