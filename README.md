# Container Consolidation Desk

A freight consolidator combines small shipments from many customers into shared ocean containers. This HTTP service is its desk. It keeps each container within its limits, keeps incompatible goods apart, and divides each container's cost among the shipments in it, to the cent.

Customers book cargo on a sailing, and see their own charges. Agents pack the cargo, split it across containers, move what missed its ship, and correct what was declared wrongly. Managers enter the sailings, the containers with their limits and costs, and the segregation table, which says which classes of goods can't travel together.

Three terms come up throughout:
- A shipment's **chargeable weight** is the greater of its actual weight and its volume converted to weight. At 1,000 kg to the cubic meter, 100 kg of lamps that fill 4 m³ count as 4,000 kg. A cost is divided in proportion to these weights.
- To **issue** a container is to put its shares on the customers' bills. That happens when its ship's departure is recorded, or sooner if an agent asks. After that, a bill changes only by a new line, called an adjustment.
- To **roll** a container is to put it on another sailing, with all its cargo, its price and its charges.

## Running it

    stet build
    ADMIN_NAME=boss ADMIN_PASSWORD='a long password' tmp/main

It listens on `HOST` (127.0.0.1) and `PORT` (8080), and keeps its data in the folder `DATA` (data/). The admin is created on the first start. Everyone else joins as a customer, until a manager or the admin gives them a role.

Run this in another terminal, against a new server. It needs curl and Python. Ann books tiles and lamps, which share a container that costs 1,000.00. After the ship has left, the lamps turn out to have missed it.

```sh
call() { curl -s -X "$2" "127.0.0.1:8080$3" -H "Authorization: Bearer $1" ${4:+--json "$4"}; }
field() { python3 -c "import json, sys; print(json.load(sys.stdin)['$1'])"; }

boss=$(curl -s 127.0.0.1:8080/login --json '{"name":"boss","password":"a long password"}' | field token)
ann=$(curl -s 127.0.0.1:8080/join --json '{"name":"ann","password":"another password"}' | field token)

# The admin, acting as a manager, enters a table, a sailing and a container.
call $boss PUT /segregation '{"classes":["general","acid","base"],"incompatible":[["acid","base"]]}' >/dev/null
sailing=$(call $boss POST /sailings '{"vessel":"Aurora","origin":"CNSHA","destination":"NLRTM",
  "cutoff_at":"2099-03-09T12:00:00Z","departs_at":"2099-03-10T12:00:00Z"}' | field id)
box=$(call $boss POST /containers '{"sailing":"'$sailing'","label":"MSKU1234565",
  "limits":{"weight_kg":26000,"volume_m3":67.5},"price":{"cost":1000,"kg_per_m3":1000}}' | field id)

# Ann books two shipments.
tiles=$(call $ann POST /shipments '{"sailing":"'$sailing'","description":"tiles","class":"general",
  "cargo":{"weight_kg":2000,"volume_m3":1}}' | field id)
lamps=$(call $ann POST /shipments '{"sailing":"'$sailing'","description":"lamps","class":"general",
  "cargo":{"weight_kg":100,"volume_m3":4}}' | field id)

# The admin, acting as an agent, loads both, records the departure, and then unloads the lamps.
call $boss POST /containers/$box/load '{"shipment":"'$tiles'"}' >/dev/null
call $boss POST /containers/$box/load '{"shipment":"'$lamps'"}' >/dev/null
call $boss POST /sailings/$sailing/depart >/dev/null
call $boss POST /containers/$box/unload '{"shipment":"'$lamps'"}' >/dev/null

# Ann reads her bill.
call $ann GET /charges | python3 -c "
import json, sys
names = {'$tiles': 'tiles', '$lamps': 'lamps'}
row = '{:9}{:11}{:18}{:>14}{:>9}{:>9}'
columns = ['kind', 'reason', 'chargeable_kg', 'amount', 'total']
print(row.format('shipment', *columns))
for line in json.load(sys.stdin, parse_float=str)['items']:
    print(row.format(names[line['shipment']], *(line[name] for name in columns)))"
```

It ends with this bill. The departure divided the cost between 2,000 and 4,000 kg. Then the lamps were credited in full, which left the tiles to pay for the whole container.

```text
shipment kind       reason             chargeable_kg   amount    total
tiles    charge     issued                  2000.000   333.33   333.33
lamps    charge     issued                  4000.000   666.67   666.67
lamps    adjustment cargo_missed_ship          0.000  -666.67     0.00
tiles    adjustment cargo_missed_ship       2000.000   666.67  1000.00
```

## Routes

Each role may also do what those above it in this table may, and an admin may do all of it.

| Who | Route | Body | What it does |
|-|-|-|-|
| anyone | `POST /join`, `POST /login` | `name`, `password` | Returns a bearer `token` |
| | `GET /healthz` | | Says that the server is up |
| customer | `POST /logout` | | Ends the session |
| | `POST /password` | `old_password`, `new_password` | Returns a new `token` |
| | `GET /sailings`, `GET /sailings/:id` | | Shows the schedule |
| | `GET /segregation` | | Shows the table |
| | `POST /shipments` | `sailing`, `description`, `class`, `cargo` | Books cargo |
| | `GET /shipments`, `GET /shipments/:id` | | Shows their shipments |
| | `GET /shipments/:id/corrections` | | Lists its corrections, oldest first |
| | `POST /shipments/:id/cancel` | | Cancels a booking |
| | `GET /charges` | | Lists their bill, oldest first |
| agent | `GET /shipments?customer=ID`, `GET /charges?customer=ID` | | Lists any customer's |
| | `GET /sailings/:id/waiting` | | Lists its bookings with cargo still to pack |
| | `GET /sailings/:id/containers`, `GET /containers/:id` | | Shows the cargo and each `share` |
| | `GET /containers/:id/charges` | | Lists its charges and adjustments |
| | `POST /containers/:id/load`, `POST /containers/:id/unload` | `shipment`, optional `cargo` | Puts cargo in, or takes it out to wait |
| | `POST /containers/:id/move` | `shipment`, `to`, optional `cargo` | Unloads and loads as one step |
| | `POST /containers/:id/roll` | `sailing` | Rolls it to that sailing |
| | `POST /containers/:id/issue` | | Issues it ahead of departure |
| | `POST /sailings/:id/depart` | | Records the departure |
| | `POST /shipments/:id/measure` | `was`, `cargo`, `note`, optional `container` | Corrects a weight and volume |
| | `POST /shipments/:id/reclassify` | `class`, `note` | Corrects a class |
| manager | `POST /sailings` | `vessel`, `origin`, `destination`, `cutoff_at`, `departs_at` | Enters a sailing |
| | `PUT /sailings/:id/schedule` | `cutoff_at`, `departs_at` | Reschedules it |
| | `POST /containers` | `sailing`, `label`, `limits`, `price` | Enters a container |
| | `PUT /containers/:id/label` | `label` | Corrects its label |
| | `PUT /containers/:id/limits`, `PUT /containers/:id/price` | the `limits`, or the `price` | Replaces them |
| | `PUT /segregation` | `classes`, `incompatible`, optional `drop` | Replaces the table |
| | `GET /members` | | Lists the accounts |
| | `PUT /members/:id/role` | `role` | Gives a role |
| | `PUT /members/:id/booking_limit` | `booking_limit` | Sets a booking limit |

A `cargo` or `limits` is `{weight_kg, volume_m3}`, with up to three decimals. A `price` is `{cost, kg_per_m3, minimum}`. The cost and the optional minimum have up to two decimals, and `kg_per_m3` is the whole number of kilograms that a cubic meter counts as. A `role` is `customer`, `agent`, `manager` or `admin`.

A list is `{items, next}`, with 50 items to a page. Pass `next` as `?from=` for the following page, and `?limit=` for 1 to 200 items. A garbled `from` gives the first page, and not an error. An error is `{error, message}`, such as a 409 with `over_weight`, `over_volume` or `incompatible`.

Send an `idempotency-key` header with a booking, a load, a move or a correction, so that a retry within a day isn't done twice. A request that's refused doesn't use up its key.

## How the desk works

The spec left cutoffs, rounding and adjustments to the builder, and they're settled here. NOTES.md has the rules that must always hold, and the smaller ones.

### Booking and packing

Bookings close at the sailing's `cutoff_at`, and loading closes at its `departs_at`. A recorded departure closes both, and issues each container on that sailing that holds cargo.

A shipment shows what was declared (`booked` and `booked_class`), how it stands now (`actual` and `class`), what's `waiting`, and its `parts` in containers. A load, an unload or a move takes all that's there, unless it gives a `cargo` to split off. A booking can be canceled while none of it is packed. Canceling it again gets 200 with the shipment, and stores nothing.

Each account has a `booking_limit`, from 0 to 100,000, which counts every booking that it has ever made, canceled ones too. One more gets 409 `too_many_shipments`, and a low limit stops nothing else. An account that joins starts at 20. The admin who is created at the start has 100,000, as do accounts from before there were limits.

### Sailings, labels and the table

A sailing's ports are UN/LOCODEs, and its times are in the years 0000 to 9999 in UTC. A new sailing or a new `departs_at` gets 409 `duplicate_sailing` if another sailing that's still to sail has the same vessel, ports and `departs_at`. A sailing or a container is "still to sail" until its departure is recorded.

A container's label has only A to Z in either case, 0 to 9, spaces and hyphens, with at least one letter or digit. It can be corrected even after departure. Entering, rolling or relabeling a container gets 409 `duplicate_label` if its label matches another's on that sailing. Both labels and vessels are matched without regard to spaces, hyphens or the case of A to Z.

The segregation table lists the `classes` that can be booked, and the `incompatible` pairs among them. A new table replaces the old one, so one that's made from an older copy could lose a pair. If it leaves out a present pair while still listing both classes, it gets 409 `drops_pair` with those `pairs`. To drop a pair on purpose, name it in `drop`, either way round. Any other pairs in `drop` are ignored. Dropping a class drops its pairs.

### Dividing a cost

Each share by chargeable weight is rounded down to the cent. The cents left over go to the shares that lost the most, and in a tie to the one loaded first.

A shipment whose share, before rounding, is below the container's `minimum` pays exactly the minimum. The others divide what's left, and any that then fall below it pay it too. So a cost of 1,000.00 with a minimum of 50.00 is divided among 10, 3,000 and 1,000 kg as 50.00, 712.50 and 237.50. If the cost is too low for every shipment to pay the minimum, they divide it equally, and the odd cents go to the heaviest.

### Adjustments

A shipment's first line for a container is a `charge`. Whenever its share or its chargeable weight changes after that, it gets an `adjustment`, with the `reason`, the signed `amount`, and the new `total` and `chargeable_kg`. The amount is 0.00 if only the weight changed. A new minimum counts as a change of price. Cargo that leaves a container is credited in full, with a weight of 0, and gets another adjustment if it comes back.

### Corrections

An agent who finds that cargo isn't what was declared corrects it. Measuring replaces the weight and volume of the part in the given `container`, or of the waiting part if none is given. Its `was` has to be that part's present figures. Reclassifying changes the class of every part. Each returns 201 with a correction: `{id, shipment, kind, container, was, now, unloaded, note, by, at}`, where `was` and `now` are each `{class, cargo}`.

A packed part that no longer fits, or now clashes with other goods, is unloaded to wait, and `unloaded` lists those containers. A measured part that stays in an issued container has the cost divided again, with the reason `cargo_remeasured`. A correction unloads nothing once a container's `departs_at` has come or its departure is recorded. Figures over its limits are then refused, and so is a clashing class until the departure is recorded.

An unknown shipment or container gets 404. Otherwise a refusal is a 409 with the first of these that applies: `canceled`, `nothing_waiting` or `not_loaded`, `stale`, `too_large`, `unknown_class`, `last_cargo`, and then, where it's too late to unload, `over_weight`, `over_volume` or `incompatible`. That `incompatible` has `containers`: the ids, ascending, of all that clash and are too late to unload. Record their departure or have their sailing rescheduled, and then try again. Until then, no part of the shipment changes, even in a later container.

Other changes wait while a new class is saved. That takes nearly a second for each 100 full, issued containers that it unloads, and the server gives up after 60 s.

## Take care

- An admin's role can't be taken away.
- A recorded departure can't be undone, nor an unload or a roll that follows it.
- An issued container's only shipment can be measured as too large only once the cost is 0. Until then it gets `last_cargo`, and keeps its old figures.
- A cancellation takes the whole booking, even if it's sent with a `cargo`.
- A sailing that's entered again with a different time, or another spelling of its vessel, isn't caught as a repeat. Labels are compared only within a sailing, so one real container could then be entered on both.
- Booking limits don't stop someone who opens very many accounts from filling the server.

## What's proved, checked and tested

A rule that's proved holds for every input, as shown by `stet prove`. One that's checked is looked at each time that something is saved. One that's only tested has been tried on examples, by `stet test --scripts`. All of them go by the weights, volumes and classes on record, and a correction that's refused leaves the old ones there.

### Proved for every route

These also cover any route that's added later.
- No container holds more than its weight or volume limit.
- No container that's still to sail holds goods that the table keeps apart or doesn't list, going by the shipments' present classes.
- Two classes that the table keeps apart stay apart while both are listed, unless the route names their pair as one to drop.
- No container or shipment is added to a ship whose departure is recorded. A part that's aboard grows only to the size that a new correction records for it.
- A shipment's waiting and packed parts add up to its `actual`, which is `booked` plus the differences in its corrections.
- A shipment's class changes only with a correction that records the old and the new. No route edits or removes a correction.
- The charges and adjustments for an issued container add up to its cost. Each shipment is billed its share, which isn't negative. It owes nothing for a container that isn't issued, or that it has left.
- If the cost is enough for everyone to pay the minimum, nobody is billed less. A shipment whose share would be below it pays exactly the minimum. The others divide what's left by chargeable weight, each to within a cent.
- If the cost isn't enough for that, it's divided equally, to within a cent.
- No route edits or removes an issued charge, or changes what's billed without adding a line for the difference. Each line goes to the shipment's customer.
- No route removes a booking or a container, changes what was booked, or undoes a cancellation, a departure or the issuing of a container.
- No route gives a container a label that matches another's on its sailing, or a new label that fails the check on its characters.
- No route makes a sailing repeat another that's still to sail, or gives it a time that fails the check on its year.
- No booking takes an account past the booking limit that it has.

### Proved of the functions that today's routes call

- With a minimum of 0, a cost is divided by chargeable weight alone, to within a cent.
- In one container, a shipment with more chargeable weight pays at least as much as one with less, to within a cent.
- A load, an unload or a move takes just the piece that was asked for from one place to the other, and leaves all other cargo where it was. A roll puts the container on the sailing that was asked for, and leaves the cargo and the charges alone.
- A load, an unload, a move or a roll is refused just when an id is wrong, or it breaks a rule about limits, sizes, segregation, splits, ports, times, labels, a canceled booking or the last cargo.
- Measuring gives just that part its new figures, and unloads it just when it wouldn't fit. It's refused just when an id is wrong, the booking is canceled, there's no part with the figures in `was`, the shipment would be too large, or the part neither fits nor can be unloaded.
- Reclassifying gives every part the new class. It unloads just the parts that would clash in containers that are still to sail, lists just those in `unloaded`, and leaves all other packed cargo where it was. It's refused just when the id is wrong, the booking is canceled, the class isn't listed, or it's too late to unload one of those parts. A refusal's `containers` are just the ones where it's too late.
- Correcting a label changes nothing else. It's refused just when the id is wrong, or when it would change the label to one that fails the check on its characters or matches another's on that sailing.
- A departure issues each container on that sailing that holds cargo, and no other.
- The containers that hold up a new table are just those that are still to sail and would break it.
- Looking up a shipment tells a customer only about its booking, where its parts are and what they've been billed. Someone else's is refused like one that doesn't exist.
- Each item on a customer's page of shipments, corrections or charges is their own.

### Where the proofs stop

They trust the library that stores the rows and runs one change at a time. They start from an empty store, so they don't cover data that an older build or another program saved. They don't rule out a panic, running out of CPU time or space, or failing one of the checks below. Any of those fails the request and saves nothing.

### Checked at every change

A change isn't saved if it fails one of these checks, which aren't proved for every route.
- The change is one that the caller's role may make, and a customer changes only their own shipments. A correction's `by` is its caller.
- A shipment gets one `charge` for a container, and after that only adjustments.
- After an issued container's cargo or price changes, each shipment's latest line for it shows its chargeable weight there now.
- No departure is recorded while cargo on that ship is unbilled.

What's proved for every route is checked too, on the rows that changed, apart from the limits on weight and volume and the dropping of pairs. That check compares the bills with the shares, and relies on the proofs for how the cost is divided.

### Only tested

- Signing in works, each route lets in just the roles that it should, and each account has the booking limit that it should.
- Each route passes the right caller and inputs to the proved functions, and sends back what they return. For example, the pairs that a new table may drop are just those that the manager listed in `drop`.
- The odd cents go to the right shipments, so that none pays even a cent less than a lighter one.
- The check on a label allows just the characters given above, and the check on a time allows just the years 0000 to 9999. The right spellings of a label or a vessel match.
- A lawful table or sailing is accepted, and a refused table lists the right `pairs`.
- The booking cutoff, cancellations and new schedules work as described.
- A line has the right `reason`, `total` and `chargeable_kg`, and a shipment gets no line when its weight and amount both stay.
- A correction gets the right refusal, its part keeps its place in the loading order, and the rest of its record is right. `unloaded` and `containers` are in order.
- A page leaves nothing out.
- A customer's other replies, their pages' order and their cursors depend on nothing hidden. The tests play a scene with and without another customer's cargo or a different cost, and compare every byte. They don't compare how long a reply takes.
- A customer's repeated requests don't fill the store, on any route.

The tests also compare the server with a plain model, have people act at the same time, crash it in the middle of a move or a correction, start it on data that older builds wrote, and run the largest sailing through the built program. Two more are run by hand. `slow/run.sh busy_desk` fills a dozen such sailings, and `slow/run.sh flood` repeats cancellations for 90 seconds on a server with 256 MB.
