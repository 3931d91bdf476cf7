# Escalator Drive Combinations

This HTTP service helps an escalator maker choose the motor, gearbox and brake for each order. Sales staff enter an escalator, the service ranks the combinations that suit it, and an engineer approves one. It also shows engineers which approvals a change of rating breaks, and tells purchasing which orders would be left with no combination if a part were discontinued.

The ratings and formulas are invented, and are no substitute for a safety standard's calculation. NOTES.md has the rules that must always hold, and AGENTS.md has a map of the code.

## Terms

- An order's **duty** is its escalator's height, width, speed and traffic level. The order is **open** until it's completed or canceled.
- A part's **rating** is its torque, mounting codes and other such data. The **coefficients** are the loads, margins and limits that apply to every escalator.
- Each change to a part, to the coefficients or to a duty makes a new, numbered **revision**.
- A combination **passes** if it bolts together, carries the load at the ordered speed, and stops within the allowed distances. Each reason why it doesn't is a **fault**.
- An **option** is a combination that passes, and whose parts are all in production.
- A **selection** names an order and three parts, with their revisions and that of the coefficients. Each option has one, and an engineer sends it back to approve exactly what they saw.
- An approval is **in force** until it's withdrawn or replaced. The coefficients in force are their latest revision.

## Running it

The service needs Postgres 14 or later, and creates its own tables. These commands build it, start it on a development database at http://127.0.0.1:8080, and wait until it answers.

```sh
stet build
export ADMIN_TOKEN=$(openssl rand -hex 16)
kit/bin/with-database tmp/main &
curl -s --retry 30 --retry-delay 1 --retry-connrefused 127.0.0.1:8080/healthz
```

To use your own database, set `DATABASE_URL` and run tmp/main by itself. `HOST` and `PORT` say where it listens, and `HOSTS` lists the names that it answers to.

## An example

Run this in the same shell, on an empty database. It needs curl and jq. The admin adds three accounts, Eve enters the coefficients and four parts, and Sam enters an order called Mall. Eve then approves its only option, and Pat asks what would happen if its brake were discontinued.

```sh
api() { token=$1 route=$2; shift 2; curl -s "127.0.0.1:8080$route" -H "Authorization: Bearer $token" "$@"; }
hire() { api "$ADMIN_TOKEN" /accounts --json "{\"name\": \"$1\", \"role\": \"$2\"}" | jq -r .token; }
EVE=$(hire Eve engineer) SAM=$(hire Sam sales) PAT=$(hire Pat purchasing)

api "$EVE" '/coefficients/revisions?seen=0' --json '{
  "sprocket_radius_m": 0.35, "steps_kg_per_m2": 400, "passengers_kg_per_m2": 600, "friction": 0.02,
  "traffic_factors": {"light": 1, "medium": 1.2, "heavy": 1.5}, "speed_tolerance": 0.05,
  "stop_ranges": [{"up_to_speed_m_s": 0.5, "min_m": 0.2, "max_m": 1},
                  {"up_to_speed_m_s": 0.65, "min_m": 0.3, "max_m": 1.3},
                  {"up_to_speed_m_s": 0.75, "min_m": 0.4, "max_m": 1.5}]}'
api "$EVE" /parts --json '{"number": "M1", "name": "11 kW motor", "price": 1800, "rating": {
  "kind": "motor", "torque_nm": 110, "speed_rpm": 960, "inertia_kg_m2": 0.9,
  "gearbox_mount": "F265", "brake_mount": "B20"}}'
api "$EVE" /parts --json '{"number": "G1", "name": "70:1 gearbox", "price": 2600, "rating": {
  "kind": "gearbox", "ratio": 70, "efficiency": 0.9, "max_output_torque_nm": 9000, "motor_mount": "F265"}}'
api "$EVE" /parts --json '{"number": "B1", "name": "Drum brake", "price": 450, "rating": {
  "kind": "brake", "torque_nm": 105, "motor_mount": "B20"}}'
api "$EVE" /parts --json '{"number": "B2", "name": "Large drum brake", "price": 520, "rating": {
  "kind": "brake", "torque_nm": 160, "motor_mount": "B20"}}'
api "$SAM" /orders --json '{"reference": "Mall", "duty": {
  "height_m": 4.5, "width_m": 1, "speed_m_s": 0.5, "traffic": "medium"}}'

api "$SAM" /orders/1/options                               # M1, G1 and B1, for 4850.00
api "$SAM" '/orders/1/check?motor=M1&gearbox=G1&brake=B2'  # brake_too_strong: it stops in 0.147 m
api "$EVE" /orders/1/approval --json "$(api "$EVE" /orders/1/options | jq '.options[0].selection')"
api "$PAT" '/reports/discontinuation?part=B1'              # Mall: loses_last_option
```

Now both brakes are re-rated. Eve previews B1's revision, saves it, finds the approval that it broke, and replaces that.

```sh
brake() { echo "{\"name\": \"$1\", \"price\": $2,
  \"rating\": {\"kind\": \"brake\", \"torque_nm\": $3, \"motor_mount\": \"B20\"}}"; }
api "$EVE" '/parts/B2/revisions?seen=1' --json "$(brake 'Large drum brake' 520 100)"

api "$EVE" '/parts/B1/revisions/preview?seen=1' --json "$(brake 'Drum brake' 450 80)"  # Mall: approval_breaks
api "$EVE" '/parts/B1/revisions?seen=1' --json "$(brake 'Drum brake' 450 80)"
api "$EVE" /reports/failing-approvals  # Mall: brake_too_weak. M1, G1 and B2 cost 70.00 more
api "$EVE" /orders/1/approval/replacement --json "$(api "$EVE" /reports/failing-approvals |
  jq '.items[0] | {replaces: .approval_id, selection: .replacement.selection}')"
api "$SAM" /orders/1/complete -X POST
```

## Routes

Every route but `/healthz` takes a bearer token. A route with no role beside it is for anyone who has one.

| Route | Role | What it does |
|-|-|-|
| `GET`, `POST /accounts` | admin | Lists accounts, or adds one and shows its token once |
| `POST`, `DELETE /accounts/:id/token` | admin | Replaces or revokes a token. For account 1, change `ADMIN_TOKEN` and restart instead |
| `GET /coefficients`, `/coefficients/revisions` | | The coefficients in force, or all that there have been |
| `POST /coefficients/revisions?seen=` | engineer | Puts new coefficients in force |
| `POST /coefficients/revisions/preview?seen=` | engineer | Open orders that those coefficients would affect. It saves nothing |
| `GET /parts?kind=`, `/parts/:number`, `/parts/:number/revisions` | | Parts at their latest revision, or one's history |
| `POST /parts` | engineer | Adds a part |
| `DELETE /parts/:number?seen=` | engineer | Removes a part that no approval has, with all its revisions. It can't be undone |
| `POST /parts/:number/revisions?seen=` | engineer | Gives it a new `name`, `price` and `rating` |
| `POST /parts/:number/revisions/preview?seen=` | engineer | Open orders that this revision would affect. It saves nothing |
| `POST /parts/:number/discontinue`, `/reinstate` | engineer, purchasing | Takes it out of production, or puts it back |
| `GET /orders?status=&reference=`, `/orders/:id` | | Orders |
| `POST /orders`, `PUT /orders/:id/duty` | sales | Enters an order, or changes its escalator |
| `POST /orders/:id/complete`, `/cancel` | sales | Closes it. Completing needs an approval whose parts still pass |
| `GET /orders/:id/options?limit=` | | The combinations that pass, cheapest first: 20, or up to 1,000. `has_more` says if others do |
| `GET /orders/:id/check?motor=&gearbox=&brake=` | | One combination's figures and `faults` |
| `POST /orders/:id/approval` | engineer | Approves the `selection` of one of that order's options |
| `DELETE /orders/:id/approval?seen=` | engineer | Withdraws the approval |
| `POST /orders/:id/approval/replacement` | engineer | Withdraws the approval whose id is `replaces` and approves the `selection`, in one step |
| `GET /orders/:id/approval`, `/approvals` | | The approval in force, or all that there have been |
| `GET /reports/sole-parts` | | Open orders that can't do without some part, or have no option at all |
| `GET /reports/discontinuation?part=` | | Open orders that would be affected if that part went |
| `GET /reports/failing-approvals` | | Open orders whose completion would get `approval_fails`, each with a replacement |

A refusal is `{"error": …}`, often with a `code` or a `field`. src/inputs.stet has each number's range and decimal places.

### Saying what you saw

A revision, a removal or a withdrawal has `seen` in its query, so that a late one can't undo a colleague's work.

| Request | `seen` is | Any other integer gets 409 |
|-|-|-|
| Revising a part, previewing that, or removing it | Its latest `revision` | `stale_revision` |
| Revising the coefficients, or previewing that | The `revision` in force, or 0 if there's none | `stale_revision` |
| Withdrawing an approval | The `id` of the order's approval in force | `approval_changed` |

A `seen` that's missing, empty or not an integer gets 400. The 409 comes after 401, 403, a malformed request's 400, 404 and `order_closed`, and before the route's other 409s. A refusal changes nothing, so read what's there now, and decide again.

### Completing, replacing and removing

**Completing judges the approved parts again,** as `check` does, at their latest revisions and under the coefficients in force. A discontinued part is judged like any other. If they have any fault, the answer is 409 `approval_fails`, its `error` names each fault, and nothing changes. An engineer can then replace the approval, or sales can cancel.

**Any approval in force can be replaced,** failing or not, by any of the order's options. The answer is 201 with the new approval, and the old one stays in the history, withdrawn by that engineer. It's refused with 409 `order_closed`, then `not_approved`, then `approval_changed` if `replaces` isn't the order's approval in force, and then as approving that selection would be. A refusal changes nothing.

**Removing a part** is for one that was entered by mistake, whether it's in production or discontinued. The answer is 204, and every route then treats its number as one that was never entered. One revision can't be removed by itself, so a query that has anything but `seen` gets 400. A part that any approval has, even a withdrawn one or a closed order's, gets 409 `part_approved`, and can only be discontinued. A new part can take a removed one's number. If it's spelled exactly the same, its first `revision` is one more than the removed part's last, so a selection that was seen for the removed part can't approve it.

### Reports and previews

**The discontinuation report** gives each order an `effect`, which is `loses_last_option`, `already_without_option`, or `needs_new_approval` if the order has other options but was approved with that part. That last one is advice. The order can still be completed on the discontinued part, so purchasing may still have to supply it.

**The report of failing approvals** gives each order's `order_id`, `reference` and `approval_id`, and the `faults` and `figures` of its approved parts as they're judged now. Its `replacement` is the option that keeps the most of those three parts, however far down it ranks, and a tie goes as in the ranking. `price_change` is its price less the one that the approval recorded. Both are null if the order has no option.

**A preview** takes the revision's own body and `seen`, and refuses what the revision would. A discontinued part stays discontinued in it. It lists each open order that would have any of these `effects`, in this order, with the `faults` that its approved parts would then have, if it has any:

| Effect | Now | After the revision |
|-|-|-|
| `approval_breaks` | Its approval passes | It would fail |
| `approval_recovers` | Its approval fails | It would pass |
| `loses_last_option` | It has an option | It would have none |
| `gains_first_option` | It has none | It would have one |

A revision is accepted however many approvals it breaks, and withdraws none.

### Pages and repeats

**Lists, reports and previews come in pages.** While a reply has a `next` that isn't null, pass it as `after` in the query for the rest, with the same body and `seen` for a preview. Reports and previews go by order id, and get 409 `no_coefficients` until there are some. Their pages end after 10,000 orders or 3 seconds, so one can be empty and still have a `next`.

**A write can be repeated safely** for a day, under an `Idempotency-Key` header. The repeat gets the first reply, though its `seen` is old by then. It gets 409 `already_done` instead if that reply had a part that has since been removed.

## Upgrading

A new build brings the database's tables up to date when it starts. If the old build is from before requests had `seen`, there are two things to know.

- Stop every copy of the old build, since it ignores `seen`.
- If it took a write whose reply had a part, a repeat of that write gets 409 `already_done`, even if the part remains.

## The calculation

The incline is 30°, g is 9.81 m/s², and r is the sprocket's radius. The brake is on the motor's shaft.

| Figure | Formula | It passes if |
|-|-|-|
| Steps' mass S, passengers' mass P | its kg per m² × height × width | |
| Needed torque | (P/2 + friction × (S + P)) × g × r × traffic factor | The gearbox's `max_output_torque_nm` is at least this |
| Delivered torque | motor's torque × ratio × efficiency | It's at least the needed torque |
| Running speed v | rpm / 60 / ratio × 2πr | To the nearest mm/s, it's within `speed_tolerance` of the ordered speed |
| Stopping distance, going down | ½v² × (S + P + motor's inertia × (ratio/r)²) / (brake's torque × ratio/r + friction × (S + P) × g − P × g/2) | It's in the first stop range that covers the ordered speed, both with P = 0 and fully loaded |

The motor's `gearbox_mount` and `brake_mount` also have to equal those parts' `motor_mount`.

The needed torque is for a full escalator going up. A loaded stop is only judged going down, though one going up is shorter than an empty escalator's. A stop is worked out from the exact speed, and π is taken as 355/113.

## How long it takes

With the most parts allowed, and all 8,000,000 combinations passing, a ranking takes a second or two. So does removing a part that has 10,000 revisions. The slowest orders are those for which every motor suits every gearbox and few or no brakes will do. Each of those can take a few seconds in a report or a preview.

## What's proved, and what's only tested

`stet prove` proves these things about the orders, parts and coefficients that a request has loaded:

- **A combination that passes is sound by the formulas above.** It bolts together, runs at the ordered speed within the tolerance, carries a full load, and stops in range going down at any load from empty to full. A sound one is only refused if its motor has less than 0.1 N·m to spare. Each figure is right to within its last place.
- **A ranking has only options, cheapest first.** An option is only left out if the list is full, and has none that's dearer. That ties go by part number, and that nothing is listed twice, rests on the database keeping part numbers unique.
- **Reports and previews list exactly the orders that they should,** with the right parts and effects, and a page skips no order. A suggested replacement is the cheapest of the options that keep the most approved parts. The compiler checks that a preview saves nothing.
- **An approval only goes on to be saved** if its selection is current, passes and has no discontinued part.
- **An open order goes on to be completed** exactly when its approved parts still pass, unless a read fails.
- **A revision, a removal, a withdrawal or a replacement only goes on to be saved** if it names the current revision or approval.
- **The calculation and the searches never overflow or crash.** The routes that call them have no such proof.

The database checks every write, even one that goes around the service. Revisions and closed orders never change, an approval can only be withdrawn, and its parts are never deleted. A new approval has to be up to date, and to fit its parts and their limits, though its figures aren't worked out again. The database doesn't stop such a write from setting a part back to an older revision, deleting an order that was never approved, or completing one whose approved parts now fail. No route does any of those.

Everything else is only tested, by `stet test --scripts`:

- No proof covers loading, saving or a reply's JSON. A slip that left out a part or saved the wrong status would break none, so src/model.tests compares the server with a plain model over random steps.
- Tests check which faults and figures a check or a report shows, which refusal a request gets, and the order of a preview's effects and of tied replacements.
- Tests check that a good request is accepted, that a preview agrees with the revision itself, that a refused replacement changes nothing, and that a removed part is gone from every route.
- Roles, tokens, repeated writes, upgrades and requests that race are only tested too.
