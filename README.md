# Escalator Drive Combinations

An HTTP service on Postgres that ranks the motor, gearbox and brake combinations for an escalator, records which one an engineer approved, shows which approvals a revision breaks, and tells purchasing which open orders would have no option if a part were discontinued. The ratings and formulas are invented, and are no substitute for a safety standard's calculation. NOTES.md has the rules.

## Running it

Build it with `stet build`, which writes tmp/main. It needs Postgres 14 or later, and creates its own tables.

    export ADMIN_TOKEN=$(openssl rand -hex 16)
    kit/bin/with-database tmp/main &

That serves http://127.0.0.1:8080, on a development database. For your own database, set `DATABASE_URL` and run tmp/main by itself. `HOST` and `PORT` say where it listens, and `HOSTS` lists the names that it answers to.

## An example

This uses curl and jq.

```sh
api() { token=$1 route=$2; shift 2; curl -s "127.0.0.1:8080$route" -H "Authorization: Bearer $token" "$@"; }
hire() { api "$ADMIN_TOKEN" /accounts --json "{\"name\": \"$1\", \"role\": \"$2\"}" | jq -r .token; }
EVE=$(hire Eve engineer) SAM=$(hire Sam sales) PAT=$(hire Pat purchasing)

api "$EVE" '/coefficients/revisions?seen=0' --json '{
  "sprocket_radius_m": 0.35, "steps_kg_per_m2": 400, "passengers_kg_per_m2": 600, "friction": 0.02,
  "traffic_factors": {"light": 1, "medium": 1.2, "heavy": 1.5}, "speed_tolerance": 0.05,
  "stop_ranges": [{"up_to_speed_m_s": 0.5, "min_m": 0.2, "max_m": 1},
                  {"up_to_speed_m_s": 0.65, "min_m": 0.3, "max_m": 1.3},
                  {"up_to_speed_m_s": 0.75, "min_m": 0.4, "max_m": 1.5}]}'
api "$EVE" /parts --json '{"number": "M1", "name": "11 kW motor", "price": 1800, "rating": {
  "kind": "motor", "torque_nm": 110, "speed_rpm": 960, "inertia_kg_m2": 0.9,
  "gearbox_mount": "F265", "brake_mount": "B20"}}'
api "$EVE" /parts --json '{"number": "G1", "name": "70:1 gearbox", "price": 2600, "rating": {
  "kind": "gearbox", "ratio": 70, "efficiency": 0.9, "max_output_torque_nm": 9000, "motor_mount": "F265"}}'
api "$EVE" /parts --json '{"number": "B1", "name": "Drum brake", "price": 450, "rating": {
  "kind": "brake", "torque_nm": 105, "motor_mount": "B20"}}'
api "$EVE" /parts --json '{"number": "B2", "name": "Large drum brake", "price": 520, "rating": {
  "kind": "brake", "torque_nm": 160, "motor_mount": "B20"}}'
api "$SAM" /orders --json '{"reference": "Mall", "duty": {
  "height_m": 4.5, "width_m": 1, "speed_m_s": 0.5, "traffic": "medium"}}'

api "$SAM" /orders/1/options                               # M1, G1 and B1, for 4850.00
api "$SAM" '/orders/1/check?motor=M1&gearbox=G1&brake=B2'  # brake_too_strong: it stops in 0.147 m
api "$EVE" /orders/1/approval --json "$(api "$EVE" /orders/1/options | jq '.options[0].selection')"
api "$PAT" '/reports/discontinuation?part=B1'              # Mall: loses_last_option
```

Now both brakes are re-rated. Eve previews B1's revision, saves it, finds the approval that it broke, and replaces that.

```sh
brake() { echo "{\"name\": \"$1\", \"price\": $2,
  \"rating\": {\"kind\": \"brake\", \"torque_nm\": $3, \"motor_mount\": \"B20\"}}"; }
api "$EVE" '/parts/B2/revisions?seen=1' --json "$(brake 'Large drum brake' 520 100)"

api "$EVE" '/parts/B1/revisions/preview?seen=1' --json "$(brake 'Drum brake' 450 80)"  # Mall: approval_breaks
api "$EVE" '/parts/B1/revisions?seen=1' --json "$(brake 'Drum brake' 450 80)"
api "$EVE" /reports/failing-approvals  # Mall: brake_too_weak. M1, G1 and B2 cost 70.00 more
api "$EVE" /orders/1/approval/replacement --json "$(api "$EVE" /reports/failing-approvals |
  jq '.items[0] | {replaces: .approval_id, selection: .replacement.selection}')"
api "$SAM" /orders/1/complete -X POST
```

## Routes

Every route but `/healthz` takes a bearer token. A route with no role beside it is for anyone who has one.

| Route | Role | What it does |
|-|-|-|
| `GET`, `POST /accounts` | admin | Lists accounts, or adds one and shows its token once |
| `POST`, `DELETE /accounts/:id/token` | admin | Replaces or revokes a token. For account 1, change `ADMIN_TOKEN` and restart instead |
| `GET /coefficients`, `/coefficients/revisions` | | The coefficients in force, or all that there have been |
| `POST /coefficients/revisions?seen=` | engineer | Puts new coefficients in force |
| `POST /coefficients/revisions/preview?seen=` | engineer | Open orders that those coefficients would affect. It saves nothing |
| `GET /parts?kind=`, `/parts/:number`, `/parts/:number/revisions` | | Parts at their latest revision, or one's history |
| `POST /parts` | engineer | Adds a part |
| `DELETE /parts/:number?seen=` | engineer | Removes a part that no approval has, with all its revisions. It can't be undone |
| `POST /parts/:number/revisions?seen=` | engineer | Gives it a new `name`, `price` and `rating` |
| `POST /parts/:number/revisions/preview?seen=` | engineer | Open orders that this revision would affect. It saves nothing |
| `POST /parts/:number/discontinue`, `/reinstate` | engineer, purchasing | Takes it out of production, or puts it back |
| `GET /orders?status=&reference=`, `/orders/:id` | | Orders |
| `POST /orders`, `PUT /orders/:id/duty` | sales | Enters an order, or changes its escalator |
| `POST /orders/:id/complete`, `/cancel` | sales | Closes it. Completing needs an approval whose parts still pass |
| `GET /orders/:id/options?limit=` | | The combinations that pass, cheapest first: 20, or up to 1,000. `has_more` says if others do |
| `GET /orders/:id/check?motor=&gearbox=&brake=` | | One combination's figures and `faults` |
| `POST /orders/:id/approval` | engineer | Approves the `selection` of one of that order's options |
| `DELETE /orders/:id/approval?seen=` | engineer | Withdraws the approval |
| `POST /orders/:id/approval/replacement` | engineer | Withdraws the approval whose id is `replaces` and approves the `selection`, in one step |
| `GET /orders/:id/approval`, `/approvals` | | The approval in force, or all that there have been |
| `GET /reports/sole-parts` | | Open orders that can't do without some part, or have no option at all |
| `GET /reports/discontinuation?part=` | | Open orders that would be affected if that part went |
| `GET /reports/failing-approvals` | | Open orders whose completion would get `approval_fails`, each with a replacement |

**A revision, a removal or a withdrawal says what its sender saw,** by `seen` in the query, so that a late one can't undo a colleague's work.

| Request | `seen` is | Any other integer gets 409 |
|-|-|-|
| Revising a part, previewing that, or removing it | Its latest `revision` | `stale_revision` |
| Revising the coefficients, or previewing that | The `revision` in force, or 0 if there's none | `stale_revision` |
| Withdrawing an approval | The `id` of the order's approval in force | `approval_changed` |

A `seen` that's missing, empty or not an integer gets 400. The 409 comes after 401, 403, a malformed request's 400, 404 and `order_closed`, and before the route's other 409s. A refusal changes nothing, so read what's there now, and decide again. Older builds ignore `seen`, so stop them when you upgrade.

**Completing judges the approved parts again,** as `check` does, at their latest revisions and under the coefficients in force. A discontinued part is judged like any other. If they have any fault, the answer is 409 `approval_fails`, its `error` names each fault, and nothing changes. An engineer can then replace the approval, or sales can cancel.

**The report of failing approvals** gives each order's `order_id`, `reference` and `approval_id`, and the `faults` and `figures` of its approved parts as they're judged now. Its `replacement` is the option that keeps the most of those three parts, however far down it ranks, and a tie goes as in the ranking. `price_change` is its price less the one that the approval recorded. Both are null if the order has no option.

**A preview** takes the revision's own body and `seen`, and refuses what the revision would. A discontinued part stays discontinued in it. It lists each open order that would have any of these `effects`, in this order, with the `faults` that its approved parts would then have, if it has any:

| Effect | Now | After the revision |
|-|-|-|
| `approval_breaks` | Its approval passes | It would fail |
| `approval_recovers` | Its approval fails | It would pass |
| `loses_last_option` | It has an option | It would have none |
| `gains_first_option` | It has none | It would have one |

A revision is accepted however many approvals it breaks, and withdraws none.

**Any approval in force can be replaced,** failing or not, by any of the order's options. The answer is 201 with the new approval, and the old one stays in the history, withdrawn by that engineer. It's refused with 409 `order_closed`, then `not_approved`, then `approval_changed` if `replaces` isn't the order's approval in force, and then as approving that selection would be. A refusal changes nothing.

**Removing a part** is for one that was entered by mistake, whether it's in production or discontinued. The answer is 204, and every route then treats its number as one that was never entered. One revision can't be removed by itself, so a query that has anything but `seen` gets 400. A part that any approval has, even a withdrawn one or a closed order's, gets 409 `part_approved`, and can only be discontinued. A new part can take a removed one's number. If it's spelled exactly the same, its first `revision` is one more than the removed part's last, so a selection that was seen for the removed part can't approve it.

An `effect` in the discontinuation report is `loses_last_option`, `already_without_option`, or `needs_new_approval` if the order has other options but was approved with that part. That last one is advice. The order can still be completed on the discontinued part, so purchasing may still have to supply it.

**Lists, reports and previews come in pages.** While a reply has a `next` that isn't null, pass it as `after` in the query for the rest, with the same body and `seen` for a preview. Reports and previews go by order id, and get 409 `no_coefficients` until there are some. Their pages end after 10,000 orders or 3 seconds, so one can be empty and still have a `next`.

**A write can be repeated safely** for a day, under an `Idempotency-Key` header. The repeat gets the first reply, though its `seen` is old by then. It gets 409 `already_done` instead if that reply had a part that has since been removed. So does any reply with a part that was kept by a build from before `seen`, even if the part remains.

A refusal is `{"error": …}`, often with a `code` or a `field`. src/inputs.stet has each number's range and decimal places.

## The calculation

The incline is 30°, g is 9.81 m/s², and r is the sprocket's radius. The brake is on the motor's shaft.

| Figure | Formula | It passes if |
|-|-|-|
| Steps' mass S, passengers' mass P | its kg per m² × height × width | |
| Needed torque | (P/2 + friction × (S + P)) × g × r × traffic factor | The gearbox's `max_output_torque_nm` is at least this |
| Delivered torque | motor's torque × ratio × efficiency | It's at least the needed torque |
| Running speed v | rpm / 60 / ratio × 2πr | To the nearest mm/s, it's within `speed_tolerance` of the ordered speed |
| Stopping distance, going down | ½v² × (S + P + motor's inertia × (ratio/r)²) / (brake's torque × ratio/r + friction × (S + P) × g − P × g/2) | It's in the first stop range that covers the ordered speed, both with P = 0 and fully loaded |

The motor's `gearbox_mount` and `brake_mount` also have to equal those parts' `motor_mount`.

## What's proved, and what isn't

**Proved about a combination,** for any ratings, coefficients and escalator, by a second statement of the formulas above:
- One that passes has matching mounting codes, runs at the ordered speed within the tolerance, carries a full load, and stops within the allowed range going down, when it's empty, full or anywhere between. A loaded stop going up isn't judged. Rounding a torque or a distance never lets a bad one through.
- One that does all of that is never refused, unless its motor has less than 0.1 N·m to spare.
- Each torque, speed and stop that's shown is its formula's value, rounded by less than its last place. A combination passes exactly when its codes match and those figures are within their limits.
- The calculation and the searches never overflow or crash. The routes that call them have no such proof.

These take π as 355/113. A stop is worked out from the exact speed, but the tolerance is applied to the speed as it's shown.

**Proved about rankings, reports and previews,** for the orders, parts and coefficients that were loaded:
- A ranking has only combinations that pass, cheapest first, each with its own revisions, price and figures. One is left out only if the list is full, has none that's dearer and says `has_more`.
- In a ranking, a tie goes by part number, no option is listed twice, and `has_more` is only true if one was left out. That rests on part numbers being unique, which the database sees to.
- The sole-parts report lists an order exactly when it has no option or can't do without some part, and names just those parts.
- The discontinuation report lists an order exactly when it would have no option or its approval has the part, with the right `effect`.
- The report of failing approvals lists an order exactly when its approved parts don't pass, which is the test that completing makes.
- There's a `replacement` exactly when the order has an option. It passes, and has only parts that are in production. No option keeps more of the approved parts, and none that keeps as many is cheaper. `price_change` is its price less the approval's.
- A preview changes just that part's rating, or just the coefficients, so a discontinued part stays out of the options. It lists exactly the orders and effects that the table above says, with `faults` exactly when the approval would fail. The compiler checks that it saves nothing.
- A page of a report or a preview skips none of the loaded orders. If it stops before their end, `next` is the last one that it looked at.

**Proved about approving and completing,** up to the point of saving:
- A selection is only approved if it passes, has no discontinued part, and names that order and the current revisions. What's sent to be saved has those revisions, and their price and figures.
- Replacing only withdraws the approval that `replaces` names, and only succeeds if approving the new selection does.
- A request to complete an order only goes on to close it if its approved parts pass, by the ratings and coefficients that it loaded in the same transaction.
- An open order is only refused completion if it has no approval, its approved parts fail, or a read fails.

**Proved about late requests,** up to the point of saving:
- A revision, a removal or a withdrawal only goes on to be saved if `seen` is the revision or the approval that it loaded. A preview only goes on to judge orders if `seen` is the revision that it loaded.

**No proof covers loading, saving or writing a reply as JSON.** That goes for the code around the SQL too. A slip that left a part or an order out of what's loaded, or saved the wrong status, would break no proof.

**Checked by the database** at every write, even one that goes around the service:
- Revisions of parts and coefficients never change. An order's revision goes up when its duty changes, and a closed order never changes.
- A part's revision is only deleted along with the whole part, with that removal on record, and never if an approval has that part. The record never changes, and that number never has one of those revisions again.
- A new approval is for an open order, and has the latest revisions of that order, of the coefficients and of three parts that are in production. That also holds if one of those changes while the approval is being saved.
- Its parts are of the right kinds, their mounting codes match, and their prices add up to its own. Its torques, speed and stops are within the limits that its gearbox and coefficients set. The database doesn't work those figures out again.
- An approval can only be withdrawn. An order has at most one in force and matches it, and a completed order has one.

The database doesn't stop a write that goes around the service from setting a part back to an older revision, deleting an order that was never approved, or completing one whose approved parts now fail. No route does any of those.

**Only tested:**
- That the current parts, coefficients, open orders and approvals are all loaded, that each route saves what it should and nothing else, and the replies' JSON. Besides examples, src/model.tests takes random steps on the server and on a plain model, and compares the two after each.
- That the formulas agree with a textbook's, in floats.
- That `check` and the report of failing approvals show the `figures` and `faults` of the parts that they judged.
- Which `faults` a failing combination is given, and that a refused completion names each.
- That a tie between replacements goes by part number, and the order of a preview's `effects`.
- That a preview refuses what the revision would, and agrees with what saving it then does. The model previews each revision before it saves it.
- That an option or a suggested replacement is accepted for approval, which code a refusal has, and that a refused replacement leaves the old approval in force.
- That only its own route removes a part, that it's then gone from every route, that no other part changes, and that its number is free again.
- That a request whose `seen` is current is accepted, and the order of its refusals. The model also sends late requests.
- That a repeated write isn't done again and shows no removed part. src/upgrade.tests repeats replies that an older build kept.
- Who may do what, and that a replaced or revoked token stops working.
- Requests that race. src/races.tests and test/overtaken.py race an approval, a replacement and a completion against the changes that each rests on, a replacement against another or a withdrawal, eight revisions against each other, and a removal against an approval, a revision and a new part under its number.

With the most parts allowed, and all 8,000,000 combinations passing, a ranking takes a second or two. A replacement that keeps two parts is found in about a millisecond. The slowest orders are those for which every motor suits every gearbox and few or no brakes will do. Each can take a few seconds in a report or a preview. Removing a part that has 10,000 revisions takes a second or two.
