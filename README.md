# Log load ticketing

An HTTP service that follows numbered log load tickets from forest to mill. It deducts each measured load from a cutting permit, works out each crew's pay, and refuses to settle the permit until every ticket is accounted for. NOTES.md has the rules, and the decisions that SPEC.md left open.

## Running it

    stet build
    export ADMIN_TOKEN=$(openssl rand -hex 16)
    tmp/main &

`ADMIN_TOKEN` needs at least 16 bytes. `HOST` and `PORT` default to 127.0.0.1 and 8080, and `DATA`, the folder for its data, to data/. If it's called by a domain name, list that in `HOSTS`. It speaks plain HTTP, so put a TLS proxy in front of it.

This takes a permit from start to finish:

    api() { curl -s -X "$2" "127.0.0.1:8080$3" -H "Authorization: Bearer $1" ${4:+--json} ${4:+"$4"}; echo; }
    user() { api $ADMIN_TOKEN POST /users "{\"name\":\"$1\",\"role\":\"$2\"}" | sed 's/.*"token":"\(.*\)".*/\1/'; }
    fay=$(user fay forester) cal=$(user cal crew) sam=$(user sam scaler)

    api $fay POST /permits '{"id":"CP-1","allowed":{"pine":500,"fir":120}}'
    api $fay POST /permits/CP-1/blocks '{"crew":"cal","first":101,"last":103}'
    api $cal PUT /loads/D-77 '{"ticket":101,"truck":"KW 4410"}'
    api $sam PUT /loads/D-77/scale '{"ticket":101,"volumes":{"pine":38.5}}'
    api $sam PUT /loads/D-77/scale '{"ticket":101,"revision":2,"volumes":{"pine":36,"fir":2.5}}'
    api $fay PUT /permits/CP-1/crews/cal/rates '{"rates":{"pine":18.50,"fir":21}}'
    api $fay PUT /permits/CP-1/crews/cal/advances/CH-1 '{"amount":500}'
    api $cal GET /permits/CP-1/crews/cal/pay    # 218.50 is due
    api $fay POST /permits/CP-1/settle    # 409, naming 102 and 103
    api $fay POST /permits/CP-1/voids '{"first":102,"last":103,"reason":"Left over"}'
    api $fay POST /permits/CP-1/settle
    api $fay GET /permits/CP-1/statement

## Memory

The server keeps all of its data in memory, as well as on disk. Set its limit with `STET_MEMORY`, as in `STET_MEMORY=2G tmp/main`, and give it at least 64M. Otherwise the limit is the container's, or all of the machine's memory. 128M holds about 145,000 loads of one species.

- **When it's reached.** The log warns once half of the limit is used. At three quarters the server is full, and a write that adds data gets 507 and saves nothing. Reads go on, and a token can still be revoked. A request that needs a lot of memory, such as a long page or a large block, may get 503 or 507 then, or a little sooner. To make room, start it again with a higher limit.
- **Restarts.** It starts again on its own data with the limit that it had, after a kill or a clean stop, and even when it's full.
- **Older data.** Data from an earlier version may need up to a third more than the limit that it was saved under, so 171M for 128M. If it was full then, it may still be, and half as much again leaves room for new entries.

To flag a page of loads quickly, the server keeps a small subtotal for every 64 of a permit's loads, and works them out at each start. If it has no room for them, it logs that and starts anyway. Flags are then the same, but a large permit's take longer to find.

## Routes

| Who | Request | Body, or what it shows |
|-|-|-|
| Administrator | `POST /users` | `name`, `role`. The reply has the token, which is shown only once |
| | `GET /users` | |
| | `POST /users/:name/token` | Replaces the token. `DELETE` revokes it |
| Forester | `POST /permits` | `id`, `allowed` |
| | `GET /permits`, `/permits/:id` | What's allowed, used and remaining of each species |
| | `POST /permits/:id/blocks` | `crew`, `first`, `last` |
| | `POST /permits/:id/voids` | `first`, `last`, `reason` |
| | `POST /permits/:id/handovers` | `from`, `to`, `first`, `last` |
| | `GET /permits/:id/tickets`, `/permits/:id/loads` | Loads take `?only_overruns=true`, `only_unreported=true` and `only_canceled=true`, and have to pass all that are given |
| | `POST /loads/:id/cancel` | `reason` |
| | `PUT /permits/:id/crews/:crew/rates` | `rates`, and optionally `other_rate`, `overrun_percent` (100) and `revision` (1) |
| | `PUT /permits/:id/crews/:crew/advances/:advance` | `amount` |
| | `POST /permits/:id/crews/:crew/advances/:advance/cancel` | `reason` |
| | `POST /permits/:id/settle` | |
| | `GET /permits/:id/statement` | Each crew's measured loads and volumes, `unreported_loads`, `canceled_loads` and `pay` |
| Crew | `GET /tickets` | Its own tickets |
| | `PUT /loads/:id` | `ticket`, `truck` |
| Scaler | `PUT /loads/:id/scale` | `ticket`, `volumes`, and `revision`, which defaults to 1 |
| Forester or scaler | `POST /loads/:id/move` | `from`, `to`, `reason` |
| Forester or that crew | `GET /permits/:id/crews/:crew/pay` | `lines`, `earned`, `advanced`, `due`, `revisions`, `advances` and `final` |
| Forester, crew or scaler | `GET /tickets/:number`, `/loads/:id` | A crew sees only its own |
| Anyone | `GET /healthz` | |

Volumes are cubic meters by species, to three places. Money has two. A list is `{"items":[…],"next":…}`, and takes `?limit=` and `?from=`, which is the last page's `next`. A garbled `from` gives the first page, and no error. An error is `{"error":"code","message":"…"}`.

- **Resends and corrections.** The client chooses a load's id, such as its docket number. A new entry gets 201, and one that's already saved gets 200 and changes nothing. A correction has the next `revision`, and replaces all of the load's volumes. Other volumes under any other revision get 409 `wrong_revision`, and the message names the next revision or says that all 100 are used.
- **Mistyped numbers.** A scaler's entry with a number that its load has never been on gets 409 `wrong_ticket`, which names the load's ticket. So does a crew's report on its own number, if the crew may look that load up. If it's the same truck, the load has to be moved. A report of any other load's id, or with another truck, gets 409 `id_taken`, and the crew should ask a forester before giving the truck another id. A scaler may move a load that no crew has reported and no forester has moved. Their new move of any other gets 403 `wrong_role`, and they have to ask a forester. The service can't tell that two ids on two numbers are one truck, so one that's entered again under a new id is deducted and credited twice, and the permit can settle that way.
- **Old numbers.** An entry may give a number that its load has been moved off, while that number's crew is the crew of the load's ticket. Otherwise it can't show whose truck it is. So one that would have been saved gets 409 `wrong_ticket`, which names the ticket to give if it's the same truck. A resend still gets 200.
- **Duplicates.** A second load on a number is recorded and deducted, and the ticket becomes `duplicated`. If both trucks are real, a forester moves one to an unused ticket. If one truck was entered twice, they cancel one record, which gives its volumes back. A move with the same `from`, `to` and `reason` as an earlier one counts as a resend, so to make it again, give another reason. A load takes 100 moves at most.
- **Handovers.** A forester hands a range of up to 10,000 unused tickets `from` one crew `to` another, whole or not at all. They're then the new crew's to see and use, and it's paid for the wood that's hauled on them. A ticket's `crew` is the one that has it now, and its `handovers` has each `from`, `to` and `decided`, oldest first. The refusals come in this order: 400 for a bad range or the same crew twice, 404 or 409 `permit_settled` for the permit, and 422 `unknown_crew`. Then the lowest number that can't be handed over is named, with the first that applies of 422 `unknown_ticket`, 409 `wrong_crew`, 409 `ticket_in_use` if it's void or on a load, and 409 `too_many_handovers` if it has had 10. Sending a handover again is a new request, unless it repeats its `idempotency-key` header.
- **Overruns.** A load that doesn't fit is deducted in full. Its `overrun` has the part that didn't fit, and the permit's `remaining` goes below zero.
- **Settlement.** A refusal is a 409 whose `tickets` has three lists of numbers: `unaccounted`, `duplicated` and `voided_but_used`. After that, a permit with any rates or any uncanceled advance gets 409 `rates_missing` while it has unpriced wood, and `unpriced` names each crew's species.
- **Statements.** `unreported_loads` counts the permit's loads that are measured, not canceled, and reported by no crew. `canceled_loads` counts its canceled loads, measured or not. Neither blocks settlement or changes a crew's figures, so list those loads by their filters before you pay.
- **Rates.** `rates` prices a cubic meter of 1 to 50 species, from 0 to 100,000, and `other_rate` prices the rest. Overrun wood earns `overrun_percent` of its price. The latest revision alone prices all of the crew's wood on the permit. The next one gets 201, up to 100, and a resend of the latest gets 200. Any other gets 409 `wrong_revision`, even a resend of an earlier one, and the message names the next revision or says that all 100 are used. Each route for pay gives 404 unless that crew has ever had a ticket on that permit. One that has handed over its last ticket there keeps its slip, and still takes rates and advances.
- **Advances.** An advance is money already paid, from 0.01 to a billion. The client chooses its id, such as a check's number. A resend gets 200 and changes nothing, even once it's canceled, and another amount gets 409 `id_taken`. A crew can have 1,000 on a permit, counting canceled ones.
- **Pay.** A slip's `lines` has each species' `volume`, `overrun`, `rate` and `amount`. The amount is rate × (volume − overrun + overrun × percent / 100), rounded once, to the cent, halves up. An unpriced species has a null rate and amount. `due` is `earned` less `advanced`, and may be negative. Pay follows corrections, moves and cancellations until the permit is settled, and is then `final`. A statement's `pay` has those three figures for each of its `crews`, their totals, and `unpriced`.

A slip or a statement works out the wood of all of a permit's crews, in 1 GiB at most. That's enough for 2,000 crews with 1,000 species each. With 5,000 such crews it gets 507, though the permit still settles.

## What a crew can learn of other crews

A crew sees its own tickets, the loads that are on them, the loads that it reported, and its own pay slips. A canceled load stays with the crew that had its ticket then, even if that ticket is handed over. Any other ticket, load or slip gets the same 404 as one that doesn't exist. That privacy stops in these places:
- **Load ids.** All crews share them, since the mill finds a load by its id. A report under another crew's id gets 409 `id_taken`, which shows that the load exists, and nothing more about it. So don't put anything private in an id.
- **Overruns.** The flag on a crew's own load depends on every load that was measured before it on that permit. It shows whether the allowance has run out, and if the load partly fits, exactly how much was left and how that changes when earlier loads are corrected, moved or canceled. It doesn't show whose they were. A slip's `overrun` adds up those same flags.
- **Moved loads.** A load that's moved to another crew's ticket is seen whole by that crew and by the one that reported it. That includes its truck, reporter, ticket numbers, permit, measurements and flags.
- **Handovers.** A ticket shows the crew that has it all of its handovers, so that crew learns which others have had it, and when.
- **Settlement.** A new report on a crew's own ticket gets 409 `permit_settled` once the permit is settled, and its slip becomes `final`, even if it has handed over all of its tickets there. That shows that every crew's tickets on it were accounted for. If the crew has rates or an uncanceled advance, it also shows that all of the permit's wood has some price, but not what.
- **Reasons.** A crew reads whatever a forester or a scaler wrote about its tickets and loads.
- **Timing.** Nothing checks what can be learned from how long a reply takes.

## What's proved

The proofs take the store's library on trust. They say nothing of a request that panics or runs out of time or memory.

Below, a load means the record under one id. So a truck that's entered under two ids counts as two loads, and a truck that nobody has reported or measured yet leaves its ticket unused. Overrun flags aren't part of that record: correcting, moving or canceling one load can change another's flags, and so another crew's pay.

These hold for every route:
- What a permit has used of each species is the sum of its loads' latest measurements, leaving out canceled loads. The subtotals that flags are found from stay the sums of their loads, too.
- A permit is settled only if each of its numbers is either measured and on one load, or voided and on none. After that, its tickets, loads and totals never change.
- A permit with any rates or any uncanceled advance is settled only if each crew's latest rates price all of its counted wood. No rates or advances change on a settled permit.
- Only a forester sets rates, and records or cancels an advance. No revision or advance is removed or rewritten, and a cancellation is final.
- A number is issued once, has one crew at a time, and keeps its permit. No load is removed, and no measurement is rewritten.
- A ticket changes crew only by a recorded handover, which names the crew that it left and the one that it went to. That happens 10 times at most, and never while it's void or on a load that isn't canceled. No handover is removed or rewritten.
- A canceled load records which crew had its ticket then, and never changes again.
- Only the administrator changes users. Only a forester sets up, issues, hands over, voids, cancels and settles. Only a scaler measures, and only the crew that has a load's ticket reports it. A load is created in no other way.
- Only a forester or a scaler moves a load. A scaler never moves one that a crew has reported, or that a forester has moved.
- Each new `by` and `at` on a permit, ticket, load, revision of rates or advance is the signed-in caller and the time of the change.
- A load changes ticket only by a recorded move, which names the ticket that it left and the one that it went to.
- A load gains no move or measurement after its hundredth.
- A load goes last in the order for overruns when it's first measured. It keeps that place, even if it's moved to another permit, and shares it with no other.
- Once a permit has used 1,000 species, it takes no new one that it doesn't list. A species whose total comes back to zero no longer counts toward that.
- Each new void, move and cancellation has a reason that passes the test for a visible character. Which characters pass is only tested.
- No write holds up the others while it works out overrun flags or a statement. Settling does hold them up while it checks tickets and looks for unpriced wood.

These are proved of the functions behind the routes. They stop short of the handlers, which pass in the request and write the reply:
- **Measuring.** A scaler's entry is accepted exactly when it repeats a revision, or is the next one for a load that's neither canceled nor settled, on an account that has room for its species. It has to give a number that the load has been on, or for a new load, an issued one with fewer than 100 loads. Unless it's a repeat, that number's crew has to be the load's, so a measurement is credited to the crew that has the number it gives when it's saved. It's stored with the volumes that were sent, a new load is on the ticket that was sent, and no other load changes. Sending a revision that the load already has changes nothing. An entry gets `wrong_ticket` exactly when its id is that of a load that has never been on its number, or when only that number's crew keeps it from being saved. The messages are only tested.
- **Reporting.** On a crew's own number, a new load is accepted exactly when the permit is open and that number has fewer than 100 loads. A load that's only been measured can be reported exactly when it's that crew's, has been on that number, and is neither canceled nor settled. The truck that was sent is stored, and can't be replaced. A new load is on the ticket that was sent, and no other load changes. A report gets `wrong_ticket` exactly when it's on the crew's own number, and its id is that of a load that the crew may look up and that has never been on that number. The messages are only tested. On another crew's number, all that's accepted is a crew's resend of its own report, if it has handed that number over, and that changes nothing.
- **Issuing and voiding.** An accepted request gives each number in its range the permit and crew, or the reason, that was sent. Other tickets, and those that were already void, are left alone. A number that's on a load isn't voided.
- **Handing over.** A forester's handover is accepted exactly when it has 1 to 10,000 numbers, the permit is open, the names are two different crews', and each number is on that permit, is `from`'s, is unused and has had fewer than 10 handovers. Each of those tickets then has the new crew and one more handover, and nothing else changes. No load passes from one crew to another, even a canceled one, and no crew loses its slip. Which refusal a request gets is only tested, as are the number that it names and that it saves none of the range.
- **Moving and canceling.** A forester's new move is accepted exactly when the load is on `from`, isn't canceled and has fewer than 100 moves, `to` is unused, both permits are open, and the new one has room for its species. So is a scaler's, if the load is unreported and only scalers have moved it. A scaler's new move of any other load gets 403. An accepted move is on the load's record, and sending one that's there changes nothing and never gets a scaler a 403. Which answer such a resend gets is only tested, as is which 409 a move gets. A forester can always cancel a load on an open permit. Neither a move nor a cancellation changes another load.
- **Settling.** A forester's request to settle an open permit is refused for its tickets exactly when some number isn't accounted for, and the refusal lists exactly those numbers. Otherwise it succeeds, unless the permit has unpriced wood and either rates or an uncanceled advance. That refusal names exactly each crew's unpriced species. That they're sorted is only tested.
- **Rates and advances.** A forester's rates are accepted exactly when they repeat the latest revision, which changes nothing, or are the next one on an open permit where the crew has ever had a ticket. Either way, they're then the ones in force. An earlier revision gets `wrong_revision`. An advance is accepted exactly when its id has that amount already, which changes nothing, or is new on an open permit where the crew has ever had a ticket, and has fewer than 1,000 advances. It's stored with the amount that was sent, and can always be canceled while the permit is open. None of these changes anything else. Which 409 any other refusal gets is only tested, as are the messages.
- **Pay.** The arithmetic is proved, starting from each crew's volumes and overruns. A slip has a line for just the crew's species, at its latest rates. A priced line has the amount that the formula above gives, from zero to the full price, as long as its overrun is within its volume. `earned` is the sum of the amounts, `advanced` counts each of the crew's uncanceled advances on the permit once, and `due` is the difference. From the same wood, the statement gets the same three figures, for each crew with a counted load, rates or any advance. The crews' overruns of a species add up to no more than the permit's excess. The rest is only tested:
  - that a slip and the statement both start from the volumes that are proved under Statements
  - that a crew's overrun is the sum of its own loads' flags, and so within its volume
  - the statement's totals and its `unpriced`, and a slip's lists of revisions and advances
- **Looking up a slip.** A crew has a slip exactly when it has a ticket on the permit, or has handed one over there. A forester may read any slip, a crew just its own, and nobody else any. That no other reply gives away a crew's rates or advances is only tested.
- **Statements.** Each measured load that isn't canceled is credited once, at its latest volumes, to the crew whose ticket it's on. The crews' volumes add up to what the permit has used, and name no species that it hasn't. The permit's balances have every species that it lists or has used, and what remains is what's allowed less what's used.
- **Unreported and canceled loads.** The loads that are found for each of a statement's counts, and for its filter, are exactly the permit's loads of that kind. Counting them, paging them and combining filters are only tested.
- **Overruns.** A load is flagged with exactly the part that doesn't fit in what the loads measured before it left of the allowance, whether it's read alone or on a page. So no flag is larger than its load's volume, and a species' flags add up to the permit's excess. This rests on the rules above about totals, subtotals and the order. It holds however few subtotals there are, so a restart that keeps the loads and totals changes no flag. That there are enough of them, and not too many, is only tested. So are which loads `only_overruns` lists, and how long a list takes.
- **Looking up a load.** A forester or a scaler finds any load, and a crew just those that it reported, that are on its tickets and not canceled, or that were canceled while it had their ticket. The administrator finds none.
- **Privacy.** Adding or changing another crew's load makes no difference to the load, the ticket or the refusal that a crew gets when it looks one up. A report gets the same answer too, except that it shows whether the id is in use. This leaves out overrun flags, pay slips, the order of a ticket's loads, `GET /tickets` and changes to other crews' tickets, which are only tested.

## What's checked at run time

The rules for every route are also checked at each change, which is refused if it breaks one. The exceptions are the one about holding up others, and those that are about every row: that the totals and subtotals add up, that a permit is accounted for and priced when it settles, and that no two loads share a place in the order. Rows that were saved before a rule was written aren't checked against it.

Sizes, ranges and reasons are checked as each request is read.

## What's only tested

Signing in, starting within a memory limit, which roles may call each route that reads, the handlers and the JSON of replies, and that valid users, permits, blocks and voids are accepted. The tests also compare the server with a plain model that has two crews, compare a crew's replies with and without another crew's work, do the same for a crew and a scaler with another's rates and advances, race requests against each other, and inject crashes and disk faults while loads are measured and moved and advances are recorded. One script runs the built server on a permit with 100,000 tickets, 100 revisions of rates and 1,000 advances, another hands 10,000 tickets over 10 times, and a third times the lists of three overrun permits of 100,000 loads, and one again after a restart. Two more fill its memory, start it again with the same limit, and compare totals, flags and pay. Of those in slow/, which are run by hand, one takes it through 400,000 loads, and the other opens data that an earlier version has filled.
