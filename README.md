# Container Consolidation Desk

An HTTP service for a freight consolidator. Customers book cargo and see their charges. Agents pack it into shared containers, split it, move what missed its ship, and correct its weight, volume and class at the warehouse. Managers enter sailings, limits, costs and the segregation table. Each container's cost is divided by chargeable weight, to the cent, with an optional minimum for each shipment.

## Running it

    stet build
    ADMIN_NAME=boss ADMIN_PASSWORD='a long password' tmp/main

It listens on `HOST` (127.0.0.1) and `PORT` (8080), and keeps its data in the folder `DATA` (data/). The admin is created on the first start. Everyone else joins as a customer, until a manager or the admin gives them a role.

Each account has a `booking_limit`, which counts every booking that it has ever made, canceled ones too. One more gets 409 `too_many_shipments`. An account that joins starts at 20. The admin who is created at the start has 100,000, as do accounts from before there were limits. This doesn't stop someone who opens very many accounts from filling the server.

In this session, two shipments share a container, and then one turns out to have missed the ship:

```sh
call() { curl -s -X "$2" "127.0.0.1:8080$3" -H "Authorization: Bearer $1" ${4:+--json "$4"}; echo; }
field() { python3 -c "import json, sys; print(json.load(sys.stdin)['$1'])"; }

boss=$(curl -s 127.0.0.1:8080/login --json '{"name":"boss","password":"a long password"}' | field token)
ann=$(curl -s 127.0.0.1:8080/join --json '{"name":"ann","password":"another password"}' | field token)

call $boss PUT /segregation '{"classes":["general","acid","base"],"incompatible":[["acid","base"]]}'
sailing=$(call $boss POST /sailings '{"vessel":"Aurora","origin":"CNSHA","destination":"NLRTM",
  "cutoff_at":"2099-03-09T12:00:00Z","departs_at":"2099-03-10T12:00:00Z"}' | field id)
box=$(call $boss POST /containers '{"sailing":"'$sailing'","label":"MSKU1234565",
  "limits":{"weight_kg":26000,"volume_m3":67.5},"price":{"cost":1000,"kg_per_m3":1000}}' | field id)

tiles=$(call $ann POST /shipments '{"sailing":"'$sailing'","description":"tiles","class":"general",
  "cargo":{"weight_kg":2000,"volume_m3":1}}' | field id)
lamps=$(call $ann POST /shipments '{"sailing":"'$sailing'","description":"lamps","class":"general",
  "cargo":{"weight_kg":100,"volume_m3":4}}' | field id)

call $boss POST /containers/$box/load '{"shipment":"'$tiles'"}'
call $boss POST /containers/$box/load '{"shipment":"'$lamps'"}'
call $boss POST /sailings/$sailing/depart                        # charges 333.33 and 666.67
call $boss POST /containers/$box/unload '{"shipment":"'$lamps'"}'  # adjusts by -666.67 and +666.67
call $ann GET /charges
```

## Routes

Each role may also do what those above it in this table may. A `cargo` or `limits` is `{weight_kg, volume_m3}`, with up to three decimals. A `price` is `{cost, kg_per_m3, minimum}`: a cost with up to two decimals, the whole number of kilograms that a cubic meter counts as, and the least that a shipment pays, which has the form of a cost and is 0 if it's left out.

| Who | Route | Body | What it does |
|-|-|-|-|
| anyone | `POST /join`, `POST /login` | `name`, `password` | Returns a bearer `token` |
| | `GET /healthz` | | |
| customer | `POST /logout` | | |
| | `POST /password` | `old_password`, `new_password` | Returns a new `token` |
| | `GET /sailings`, `GET /sailings/:id`, `GET /segregation` | | |
| | `POST /shipments` | `sailing`, `description`, `class`, `cargo` | Books cargo |
| | `GET /shipments`, `GET /shipments/:id` | | Shows what was declared (`booked`, `booked_class`), how it stands now (`actual`, `class`), what's `waiting`, and the `parts` in containers |
| | `GET /shipments/:id/corrections` | | Lists its corrections, oldest first |
| | `POST /shipments/:id/cancel` | | Cancels all of it, while none is packed. Canceling again gets 200 and stores nothing |
| | `GET /charges` | | Lists charges and adjustments, oldest first |
| agent | `GET /shipments?customer=ID`, `GET /charges?customer=ID` | | The same for any customer |
| | `GET /sailings/:id/waiting` | | Lists its bookings that still have cargo to pack |
| | `GET /sailings/:id/containers`, `GET /containers/:id` | | Shows each shipment's `share` |
| | `POST /containers/:id/load`, `POST /containers/:id/unload` | `shipment`, optional `cargo` | Giving `cargo` splits off that much |
| | `POST /containers/:id/move` | `shipment`, `to`, optional `cargo` | Unloads and loads as one step |
| | `POST /containers/:id/roll` | `sailing` | Puts the whole container on another sailing |
| | `POST /shipments/:id/measure` | `was`, `cargo`, `note`, optional `container` | Replaces the figures of the part in that container, or of the waiting part. `was` has to be its present ones |
| | `POST /shipments/:id/reclassify` | `class`, `note` | Changes the class of every part |
| | `POST /containers/:id/issue` | | Issues its charges ahead of departure |
| | `POST /sailings/:id/depart` | | Records the departure, and issues the remaining charges |
| | `GET /containers/:id/charges` | | |
| manager | `POST /sailings` | `vessel`, `origin`, `destination`, `cutoff_at`, `departs_at` | Ports are UN/LOCODEs. Times, here and in a schedule, are in the years 0000 to 9999 in UTC. Repeating the vessel, ports and `departs_at` of a sailing that's still to sail gets 409 `duplicate_sailing`. Vessels match as labels do, ignoring spaces, hyphens and the case of A to Z |
| | `PUT /sailings/:id/schedule` | `cutoff_at`, `departs_at` | A new `departs_at` can get `duplicate_sailing` too |
| | `POST /containers` | `sailing`, `label`, `limits`, `price` | A label has only A to Z in either case, 0 to 9, spaces and hyphens, with a letter or a digit. One that's already on that sailing gets 409 `duplicate_label`, as it does in a roll or a correction |
| | `PUT /containers/:id/label` | `label` | Corrects a label, even after departure |
| | `PUT /containers/:id/limits`, `PUT /containers/:id/price` | the `limits`, or the `price` | |
| | `PUT /segregation` | `classes`, `incompatible` (pairs), optional `drop` (pairs) | Replaces the table. Leaving out a present pair, while listing its classes, gets 409 `drops_pair` with those `pairs`, unless `drop` names it either way round. Others in `drop` are ignored. Dropping a class drops its pairs |
| | `GET /members`, `PUT /members/:id/role` | `role` | `customer`, `agent`, `manager` or `admin` |
| | `PUT /members/:id/booking_limit` | `booking_limit` | Sets anyone's, from 0 to 100,000. A low one stops new bookings and nothing else |

A list is `{items, next}`. Pass `next` as `?from=` for the following page, and `?limit=` for up to 200 items. A garbled `from` gives the first page, and not an error. An error is `{error, message}`, such as a 409 with `over_weight`, `over_volume` or `incompatible`. Send an `idempotency-key` header with a booking, a load, a move or a correction, so that a retry within a day isn't done twice.

## The minimum charge

A shipment whose share by chargeable weight, before rounding, is below the container's `minimum` pays exactly the minimum. The others divide what's left, and any that then fall below it pay it too. So a cost of 1,000.00 with a minimum of 50.00 is divided among 10, 3,000 and 1,000 kg as 50.00, 712.50 and 237.50. On an issued container, a new minimum is a change of price.

The shares always add up to the cost. If that's too low for every shipment to pay the minimum, they divide it equally, and the odd cents go to the heaviest.

## Corrections

Measuring and reclassifying each return 201 with a correction: `{id, shipment, kind, container, was, now, unloaded, note, by, at}`. `was` and `now` are each `{class, cargo}`.

A packed part that no longer fits, or now clashes, is unloaded to wait, and `unloaded` lists those containers. A measured part that stays in an issued container has the cost divided again, with the reason `cargo_remeasured`. Nothing is unloaded once a container's `departs_at` has come or its departure is recorded.

An unknown shipment or container gets 404. Otherwise a refusal is a 409 with the first of these that applies: `canceled`, `nothing_waiting` or `not_loaded`, `stale`, `too_large`, `unknown_class`, `last_cargo`, and then, where it's too late to unload, `over_weight`, `over_volume` or `incompatible`. That `incompatible` has `containers`: the ids, ascending, of all that clash and are too late to unload. Record their departure or have their sailing rescheduled, and then try again. Until then, no part of the shipment changes, even in a later container.

Other changes wait while a new class is saved. That takes nearly a second for each 100 full, issued containers that it unloads, and the server gives up after 60 s.

## What the spec left to the builder

- **Rounding.** Each share by weight is rounded down to the cent. The cents left over go to the shares that lost the most, and in a tie to the one loaded first.
- **Cutoffs.** Bookings close at the sailing's `cutoff_at`, and loading at its `departs_at`. A recorded departure closes both.
- **Adjustments.** A shipment's first line for a container is a `charge`. Whenever its share or its chargeable weight changes after that, it gets an `adjustment`, with the `reason`, the signed `amount`, and the new `total` and `chargeable_kg`. The amount is 0.00 if only the weight changed. Cargo that leaves a container is credited in full, with a weight of 0, and gets another adjustment if it comes back.

NOTES.md has the smaller rules.

## Take care

- An admin's role can't be taken away.
- A recorded departure can't be undone, nor an unload or a roll that follows it.
- An issued container's only shipment can be measured as too large only once the cost is 0. Until then it gets `last_cargo`, and keeps its old figures.
- A cancellation takes the whole booking, even if it's sent with a `cargo`.
- A sailing that's entered again with a different time, or another spelling of its vessel, isn't caught as a repeat. Labels are compared only within a sailing, so one real container could then be entered on both.

## What's proved, checked and tested

These rules go by the weights, volumes and classes on record, and a correction that's refused leaves the old ones there. A container is "still to sail" until its departure is recorded.

**Proved for every route,** including any that's added later (src/state.stet, src/validity.stet, and `set_segregation` in src/segregating.stet):
- No container holds more than its weight or volume limit.
- No container that's still to sail holds goods that the table keeps apart or doesn't list, going by the shipments' present classes.
- No container or shipment is added to a ship whose departure is recorded. A part that's aboard grows only to the size that a new correction records for it.
- A shipment's waiting and packed parts add up to its `actual`, which is `booked` plus the differences in its corrections.
- A shipment's class changes only with a correction that records the old and the new. No route edits or removes a correction.
- The charges and adjustments for an issued container add up to its cost. Each shipment is billed its share, which isn't negative. It owes nothing for a container that isn't issued, or that it has left.
- If the cost is enough for everyone to pay the minimum, nobody is billed less. A shipment whose share would be below it pays exactly the minimum. The others divide what's left by chargeable weight, each to within a cent.
- If the cost isn't enough for that, it's divided equally, to within a cent.
- No route edits or removes an issued charge, or changes what's billed without adding a line for the difference. Each line goes to the shipment's customer.
- No route removes a booking or a container, changes what was booked, or undoes a cancellation, a departure or the issuing of a container.
- No route gives a container a label that matches another's on its sailing. Which spellings match is only tested.
- No route gives a container a new label that isn't plain. That plain means letters, digits, spaces and hyphens is only tested.
- No route makes a sailing repeat another that's still to sail. Which spellings of a vessel match is only tested.
- No route lets two classes that were kept apart travel together, unless it names their pair to drop it. A class that leaves the table loses its pairs. That the names are the request's `drop` is only tested.
- No booking takes an account past its booking limit. Which limit an account has is only tested.
- No route gives a sailing a time outside the years 0000 to 9999 in UTC. Just where those years begin and end is only tested.

**Proved of the functions that the routes call** (src/pricing.stet, src/packing.stet, src/correcting.stet, src/shipment_privacy.stet):
- With a minimum of 0, a cost is divided by chargeable weight alone, to within a cent.
- In one container, a shipment never pays less than another that has less chargeable weight. The proof allows it to be one cent less, and only tests rule that out.
- A load, an unload or a move takes just the piece that was asked for from one place to the other, and leaves all other cargo where it was. A roll puts the container on the sailing that was asked for, and leaves the cargo and the charges alone.
- A load, an unload, a move or a roll is refused just when an id is wrong, or it breaks a rule about limits, sizes, segregation, splits, ports, times, labels, a canceled booking or the last cargo.
- Measuring gives just that part its new figures, and unloads it just when it wouldn't fit. It's refused just when an id is wrong, the booking is canceled, there's no part with the figures in `was`, the shipment would be too large, or the part neither fits nor can be unloaded.
- Reclassifying gives every part the new class. It unloads just the parts that would clash in containers that are still to sail, lists just those in `unloaded`, and leaves all other packed cargo where it was. It's refused just when the id is wrong, the booking is canceled, the class isn't listed, or it's too late to unload one of those parts. A refusal's `containers` are just the ones where it's too late.
- Correcting a label changes nothing else. It's refused just when the id is wrong, or when it would change the label to one that isn't plain or that matches another's on that sailing.
- A departure issues each container on that sailing that holds cargo, and no other.
- The containers that hold up a new table are just those that are still to sail and would break it.
- Looking up a shipment tells a customer only about its booking, where its parts are and what they've been billed. Someone else's is refused like one that doesn't exist.
- Each item on a customer's page of shipments, corrections or charges is their own.

**Where the proofs stop.** They trust the library that stores the rows and runs one change at a time. They start from an empty store, so they don't cover data that an older build or another program saved. They don't rule out a panic, running out of CPU time or space, or failing one of the unproved checks below. Any of those fails the request and saves nothing. Who gets an odd cent on a bill is only tested, even with a minimum of 0. That a handler passes on the right caller and inputs, and sends what it got back, is only tested.

**Checked at every change,** which is not saved if the check fails:
- The change is one that the caller's role may make, and a customer changes only their own shipments. A correction's `by` is its caller. This isn't proved.
- A shipment gets one `charge` for a container, and after that only adjustments. This isn't proved.
- After an issued container's cargo or price changes, each shipment's latest line for it shows its chargeable weight there now. This isn't proved.
- No departure is recorded while cargo on that ship is unbilled. This is proved only of the function that today's route calls.
- Apart from the limits on weight and volume and the dropping of pairs, what's proved for every route is checked too, on the rows that changed. That check compares the bills with the shares, and relies on the proofs for how the cost is divided.

**Only tested:**
- Signing in, and which role may call which route.
- That a customer's other replies, their pages' order and their cursors depend on nothing hidden. src/privacy.tests plays a scene with and without another customer's cargo or a different cost, and compares every byte. It doesn't compare how long a reply takes.
- Which refusal a correction gets, that its part keeps its place in the loading order, the order of `unloaded` and `containers`, and what the rest of its record says.
- That a customer's repeated requests don't fill the store, on any route.
- Which `pairs` a refused table lists, and that a lawful table or sailing is accepted.
- The booking cutoff, cancellations, new schedules, a line's `reason`, `total` and `chargeable_kg`, that a shipment gets no line when its weight and amount both stay, and that a page leaves nothing out.

The tests also compare the server with a plain model, have people act at the same time, crash it in the middle of a move or a correction, start it on data that older builds wrote, and run the largest sailing through the built program. `slow/run.sh busy_desk` does that with a dozen such sailings, and `slow/run.sh flood` repeats cancellations for 90 seconds on a server with 256 MB. Those two are run by hand.
