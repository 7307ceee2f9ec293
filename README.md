# Log load ticketing

Every truckload of logs leaves the forest with a numbered ticket. This HTTP service follows those tickets to the mill, takes each measured load off a cutting permit, and works out each crew's pay. It won't close a permit's account until every ticket is accounted for.

Everyone signs in with a token, and has one of four roles.
- A **forester** sets up a permit, which allows some volume of each tree species, and issues blocks of ticket numbers. They also set rates, record advances, mend mistakes and settle the permit.
- A **crew** uses one ticket for each load, and may report the load as it leaves.
- A **scaler** measures each load at the mill.
- The **administrator** adds users and manages their tokens, and can do nothing else.

## From set-up to settlement

Paste these steps into bash, at the top of the project. A comment shows the reply to the line above it, with `…` for what's left out.

First build the server, and start it on an empty folder.

```sh
stet build
export ADMIN_TOKEN=$(openssl rand -hex 16)
DATA=$(mktemp -d) tmp/main >/dev/null &
server=$!
curl -s -o /dev/null --retry 10 --retry-connrefused 127.0.0.1:8080/healthz
```

`api` sends a request with someone's token, and prints the reply and its status. The administrator adds a forester, a crew and a scaler, and each gets a token.

```sh
api() { curl -s -w ' %{http_code}\n' -X "$2" "127.0.0.1:8080$3" -H "Authorization: Bearer $1" ${4:+--json "$4"}; }
user() { api $ADMIN_TOKEN POST /users "{\"name\":\"$1\",\"role\":\"$2\"}" | sed 's/.*"token":"\([^"]*\)".*/\1/'; }
fay=$(user fay forester) cal=$(user cal crew) sam=$(user sam scaler)
```

Fay sets up a permit, and issues three tickets to Cal's crew. Volumes are in cubic meters.

```sh
api $fay POST /permits '{"id":"CP-1","allowed":{"pine":500,"fir":120}}'
# {"id":"CP-1","species":{"pine":{"allowed":500.000,"used":0.000,"remaining":500.000},…"settled":null} 201
api $fay POST /permits/CP-1/blocks '{"crew":"cal","first":101,"last":103}'
# {"crew":"cal","first":101,"last":103} 201
```

Cal reports a load under its docket number, D-77. Sam measures it, and then corrects that by sending revision 2.

```sh
api $cal PUT /loads/D-77 '{"ticket":101,"truck":"KW 4410"}'
# {"id":"D-77","ticket":101,"permit":"CP-1",…"revision":0,…} 201
api $sam PUT /loads/D-77/scale '{"ticket":101,"volumes":{"pine":38.5}}'
# {"id":"D-77",…"revision":1,…"overrun":{},…} 201
api $sam PUT /loads/D-77/scale '{"ticket":101,"revision":2,"volumes":{"pine":36,"fir":2.5}}'
# {"id":"D-77",…"revision":2,…"overrun":{},…} 201
```

Fay sets the crew's rates, and records a check that it has already been paid. Cal can then read its pay slip.

```sh
api $fay PUT /permits/CP-1/crews/cal/rates '{"rates":{"pine":18.50,"fir":21}}'
# {"revision":1,"rates":{"pine":18.50,"fir":21.00},…} 201
api $fay PUT /permits/CP-1/crews/cal/advances/CH-1 '{"amount":500}'
# {"id":"CH-1","amount":500.00,…} 201
api $cal GET /permits/CP-1/crews/cal/pay
# {"lines":{…},"earned":718.50,"advanced":500.00,"due":218.50,…"final":false} 200
```

Settling is refused, because two tickets were never used. Fay voids them, checks the statement, and settles.

```sh
api $fay POST /permits/CP-1/settle
# {"error":"tickets_outstanding",…"tickets":{"unaccounted":[102,103],"duplicated":[],"voided_but_used":[]}} 409
api $fay POST /permits/CP-1/voids '{"first":102,"last":103,"reason":"Left over"}'
# 204
api $fay GET /permits/CP-1/statement
# {"permit":{…},"crews":{"cal":{"loads":1,"volumes":{"pine":36.000,"fir":2.500}}},…"due":218.50,"unpriced":{}}} 200
api $fay POST /permits/CP-1/settle
# {"id":"CP-1",…"settled":{"by":"fay",…}} 200
```

`kill $server` stops the server.

## What's proved and what's only tested

`stet prove` checks the proofs, and `stet test --scripts` runs the tests. The proofs take the store's library on trust, and say nothing of a request that panics or runs out of time or memory. In them, a load is the record under one id, and not the truck itself.

**These are proved for every route.** Most are also checked as each change is saved, but rows that are older than a rule aren't checked against it.
- What a permit has used of each species is the sum of its loads' latest measurements, leaving out canceled loads.
- A permit is settled only if each of its numbers is either measured and on one load, or voided and on none. If it has rates or an uncanceled advance, all of its wood must have a price too. After that, its tickets, loads, totals, rates and advances never change.
- Each change is made by a role that may make it. Each act on a permit, ticket, load, rate or advance is stamped with its caller and time.
- No load, measurement, move, handover, revision of rates or advance is removed or rewritten, and a void or a cancellation is final.
- A number is issued once and keeps its permit. It changes crew only by a recorded handover, while it's unused. A load changes ticket only by a recorded move.
- A load takes its place in the order for overruns when it's first measured, and keeps it.
- The limits on a load's revisions and moves, a ticket's handovers and a permit's species are kept.
- No write holds up the others while it works out flags or a statement. Settling does, while it checks tickets and prices.

**These are proved of the functions behind the routes,** which stop short of reading the request and writing the reply.
- An entry, a report, a new move, a handover, a cancellation, rates or an advance is accepted exactly when its rules allow. An entry, a report, rates or an advance is stored as it was sent, and a resent entry, move, revision of rates or advance changes nothing.
- An accepted block, void or handover changes no ticket outside its range, and a handover passes no load from one crew to another.
- A refusal to settle names exactly the tickets, or the unpriced species, that stand in the way. If there are none, the permit settles.
- A measurement, when it's saved, is credited to the crew that has the number it gives.
- A statement credits each measured, uncanceled load once, to its ticket's crew, and the crews' volumes add up to what the permit has used.
- A load is flagged with exactly the part that doesn't fit, so a species' flags add up to the permit's excess. The crews' overruns add up to no more than that. Both rest on the stored totals, subtotals and order of loads being right, which every change is proved to keep.
- Given a crew's volumes and overruns, its pay follows the formula below, and its slip and the statement agree.
- A crew can look up only its own tickets, loads and slips. Another crew's load makes no difference to the load or ticket that it finds, or to its reports, except by taking an id. This leaves out overrun flags, pay slips and the order of a ticket's loads.

**The rest is only tested.** That includes signing in, the JSON of replies, most refusals' codes and messages, lists and their filters, a statement's counts and totals, and that valid users, permits, blocks and voids are accepted. It also includes that a slip starts from the statement's volumes, that a crew's overrun is the sum of its own loads' flags, and that no other reply gives away another crew's work or pay. The tests compare the server with a plain model, race requests, and inject crashes and disk faults. The scripts in test/ run the built server on the largest permits, time its lists, restart it with its memory full, and run the example above. Those in slow/ are run by hand.

## Limits to know about

- Settling is final. It isn't tied to the statement that was last read, so a correction that arrives in between changes what's due. A permit with no rates and no advances settles with nothing due.
- Two trucks with one docket number can be taken for one load, if the scaler gives that load's ticket.
- One truck that's entered under two ids, on two numbers, is deducted and paid for twice, and the permit can settle that way. Look into a statement's unreported and canceled loads first, since neither blocks settlement.
- `/healthz` gives 200 even when nothing can be saved.
- A statement for 2,000 crews with 1,000 species each may run out of time and get 500, depending on the machine. With 5,000 such crews, a statement or a slip needs more than its 1 GiB and gets 507, though the permit still settles.

## Routes

| Who | Request | Body, or what it shows |
|-|-|-|
| Administrator | `POST /users` | `name`, `role`. The reply has the token, which is shown only once |
| | `GET /users` | |
| | `POST /users/:name/token` | Replaces the token. `DELETE` revokes it |
| Forester | `POST /permits` | `id`, `allowed` |
| | `GET /permits`, `/permits/:id` | What's allowed, used and remaining of each species |
| | `POST /permits/:id/blocks` | `crew`, `first`, `last` |
| | `POST /permits/:id/voids` | `first`, `last`, `reason` |
| | `POST /permits/:id/handovers` | `from`, `to`, `first`, `last` |
| | `GET /permits/:id/tickets`, `/permits/:id/loads` | Loads take `?only_overruns=true`, `only_unreported=true` and `only_canceled=true`, and have to pass all that are given |
| | `POST /loads/:id/cancel` | `reason` |
| | `PUT /permits/:id/crews/:crew/rates` | `rates`, and optionally `other_rate`, `overrun_percent` (100) and `revision` (1) |
| | `PUT /permits/:id/crews/:crew/advances/:advance` | `amount` |
| | `POST /permits/:id/crews/:crew/advances/:advance/cancel` | `reason` |
| | `POST /permits/:id/settle` | |
| | `GET /permits/:id/statement` | Each crew's loads and volumes, `unreported_loads`, `canceled_loads` and `pay` |
| Crew | `GET /tickets` | Its own tickets |
| | `PUT /loads/:id` | `ticket`, `truck` |
| Scaler | `PUT /loads/:id/scale` | `ticket`, `volumes`, and optionally `revision` (1) |
| Forester or scaler | `POST /loads/:id/move` | `from`, `to`, `reason` |
| Forester or that crew | `GET /permits/:id/crews/:crew/pay` | `lines`, `earned`, `advanced`, `due`, `revisions`, `advances` and `final` |
| Forester, crew or scaler | `GET /tickets/:number`, `/loads/:id` | A crew sees only its own |
| Anyone | `GET /healthz` | |

Volumes have three decimal places, and money has two. A list is `{"items":[…],"next":…}`, and takes `?limit=`, from 1 to 1,000, and `?from=`, which is the last page's `next`. An error is `{"error":"code","message":"…"}`.

### Loads
The client chooses a load's id. A new report or entry gets 201, and one that's already saved gets 200 and changes nothing, so it's safe to send again. A correction has the next `revision`, and replaces all of the load's volumes.

Loads use up an allowance in the order that they were first measured. One that doesn't fit is still deducted in full, and its `overrun` flags the part that didn't fit. Correcting, moving or canceling a load can change the flags of later ones.

A second load on a number is recorded and deducted, and the ticket becomes `duplicated`. If both trucks are real, or a number was mistyped, move the load to an unused ticket. A scaler may do that unless a crew has reported the load or a forester has moved it. If one truck was entered twice, a forester cancels one record, which gives its volumes back.

When a crew leaves, a forester can hand its unused tickets over to another, which is then paid for the wood that's hauled on them. A ticket's `crew` is the one that has it now, and its `handovers` has each `from`, `to` and `decided`, oldest first.

### Pay
`rates` prices a cubic meter of each species that it names, and `other_rate` prices the rest. Overrun wood earns `overrun_percent` of its price. To change rates, send the next `revision`, which alone prices all of the crew's wood on the permit. An advance is money already paid, under an id that the client chooses. Both get 201 when they're new, and 200 when they're resent.

A slip's `lines` has each species' `volume`, `overrun`, `rate` and `amount`. The amount is rate × (volume − overrun + overrun × percent / 100), rounded once, to the cent, halves up. An unpriced species has a null rate and amount. `due` is `earned` less `advanced`, and may be negative. Pay follows every change until the permit is settled, and is then `final`. A statement's `pay` has those three figures for each crew, their totals, and `unpriced`.

### Refusals
| Refusal | What it means |
|-|-|
| 403 `wrong_role` | The caller's role doesn't allow it. For a scaler's move, ask a forester |
| 409 `wrong_revision` | It's neither a resend nor the next revision. Only the latest rates can be resent. The message names the next, or says that all 100 are used |
| 409 `wrong_ticket` | The load is on another number, which the message names. If it's the same truck, move the load or give that number, and don't use a new id |
| 409 `id_taken` | Another truck, permit or amount has that id. A crew should ask a forester before giving its truck another |
| 409 `already_moved` | That move was made and then undone. To make it again, give another reason |
| 409 `ticket_in_use`, `wrong_crew`, `already_issued` | The ticket is void or on a load, is another crew's, or exists already |
| 422 `unknown_ticket`, `unknown_crew` | That number wasn't issued, or not to that crew or permit, or no crew has that name |
| 409 `load_canceled`, `permit_settled` | It can no longer change |
| 409 `too_many_tickets`, `_loads`, `_handovers`, `_moves`, `_advances` or `_species` | A limit below has been reached |
| 409 `tickets_outstanding` | The permit can't settle yet. `tickets` lists the numbers that are `unaccounted`, `duplicated` and `voided_but_used` |
| 409 `rates_missing` | Its tickets are in order, but it has rates or an uncanceled advance, and `unpriced` names each crew's species that have no price |

### Sizes
An id has 1 to 64 letters, digits, `-` and `_`, and so does the name of a user or a species, in lower case. A ticket number has up to 12 digits, a reason 500 characters and a truck 64.

A range covers up to 10,000 numbers, and a permit has up to 100,000. A ticket takes 100 loads and 10 handovers, and a load takes 100 revisions and 100 moves. On each permit, a crew can have 100 revisions of rates and 1,000 advances, counting canceled ones.

A permit, an entry or a set of rates names 1 to 50 species, and a permit's loads may have 1,000 among them. Of each species, a load may have 10,000 m³ and a permit a billion. A rate is from 0 to 100,000, and an advance from 0.01 to a billion.

## What a crew can learn of other crews

A crew sees its own tickets and slips, the loads that are on its tickets, and the loads that it reported. Any other ticket, load or slip gets the same 404 as if it didn't exist. That privacy stops in these places:
- All crews share load ids, so `id_taken` shows that another crew's load exists. Don't put anything private in an id.
- A load's flag, and so a slip's `overrun`, depends on the loads before it. It can show exactly how much of the allowance they left, but not whose they were.
- A load that's moved to another crew's ticket is seen whole by that crew and by the one that reported it.
- A ticket shows which crews have had it, and when.
- A crew that has had a ticket on a permit can tell when it's settled. That shows that all of its tickets were accounted for and, if the crew has rates or an uncanceled advance, that all of its wood has a price.
- A crew reads any reason that's given on its tickets and loads.
- Nothing checks what can be learned from how long a reply takes.

## Running it for real

`ADMIN_TOKEN` needs at least 16 bytes. `HOST` and `PORT` default to 127.0.0.1 and 8080, and `DATA`, the folder for its data, to data/. If it's called by a domain name, list that in `HOSTS`. It speaks plain HTTP, so put a TLS proxy in front of it.

The server keeps all of its data in memory, as well as on disk. Set its limit with `STET_MEMORY`, as in `STET_MEMORY=2G`, and give it at least 64M. Otherwise the limit is the container's or the machine's. 128M holds about 145,000 loads of one species.

The log warns once half of the limit is used. At three quarters the server is full, and a write that adds data gets 507 and saves nothing. Reads go on, and a token can still be revoked, but a large request may get 503 or 507 then, or a little sooner. To make room, start it again with a higher limit.

It starts again on its own data with the limit that it had, even when it's full. If it then has no room for the subtotals that it finds flags from, it logs that, and a large permit's lists and pay are slower. Data from an earlier version may need up to a third more than the limit that it was saved under, and half as much again to take new entries.
