# Log load ticketing

An HTTP service that follows numbered log load tickets from forest to mill. It deducts each measured load from a cutting permit, and refuses to settle the permit until every ticket is accounted for. NOTES.md has the rules, and the decisions that SPEC.md left open.

## Running it

    stet build
    export ADMIN_TOKEN=$(openssl rand -hex 16)
    tmp/main &

`ADMIN_TOKEN` needs at least 16 bytes. `HOST` and `PORT` default to 127.0.0.1 and 8080, and `DATA`, the folder for its data, to data/. If it's called by a domain name, list that in `HOSTS`. It speaks plain HTTP, so put a TLS proxy in front of it.

This takes a permit from start to finish:

    api() { curl -s -X "$2" "127.0.0.1:8080$3" -H "Authorization: Bearer $1" ${4:+--json} ${4:+"$4"}; echo; }
    user() { api $ADMIN_TOKEN POST /users "{\"name\":\"$1\",\"role\":\"$2\"}" | sed 's/.*"token":"\(.*\)".*/\1/'; }
    fay=$(user fay forester) cal=$(user cal crew) sam=$(user sam scaler)

    api $fay POST /permits '{"id":"CP-1","allowed":{"pine":500,"fir":120}}'
    api $fay POST /permits/CP-1/blocks '{"crew":"cal","first":101,"last":103}'
    api $cal PUT /loads/D-77 '{"ticket":101,"truck":"KW 4410"}'
    api $sam PUT /loads/D-77/scale '{"ticket":101,"volumes":{"pine":38.5}}'
    api $sam PUT /loads/D-77/scale '{"ticket":101,"revision":2,"volumes":{"pine":36,"fir":2.5}}'
    api $fay POST /permits/CP-1/settle    # 409, naming 102 and 103
    api $fay POST /permits/CP-1/voids '{"first":102,"last":103,"reason":"Left over"}'
    api $fay POST /permits/CP-1/settle
    api $fay GET /permits/CP-1/statement

## Routes

| Who | Request | Body, or what it shows |
|-|-|-|
| Administrator | `POST /users` | `name`, `role`. The reply has the token, which is shown only once |
| | `GET /users` | |
| | `POST /users/:name/token` | Replaces the token. `DELETE` revokes it |
| Forester | `POST /permits` | `id`, `allowed` |
| | `GET /permits`, `/permits/:id` | What's allowed, used and remaining of each species |
| | `POST /permits/:id/blocks` | `crew`, `first`, `last` |
| | `POST /permits/:id/voids` | `first`, `last`, `reason` |
| | `GET /permits/:id/tickets`, `/permits/:id/loads` | Loads take `?only_overruns=true` |
| | `POST /loads/:id/move` | `from`, `to`, `reason` |
| | `POST /loads/:id/cancel` | `reason` |
| | `POST /permits/:id/settle` | |
| | `GET /permits/:id/statement` | Each crew's measured loads and volumes |
| Crew | `GET /tickets` | Its own tickets |
| | `PUT /loads/:id` | `ticket`, `truck` |
| Scaler | `PUT /loads/:id/scale` | `ticket`, `volumes`, and `revision`, which defaults to 1 |
| Forester, crew or scaler | `GET /tickets/:number`, `/loads/:id` | A crew sees only its own |
| Anyone | `GET /healthz` | |

Volumes are cubic meters by species, to three places. A list is `{"items":[…],"next":…}`, and takes `?limit=` and `?from=`, which is the last page's `next`. An error is `{"error":"code","message":"…"}`.

- **Resends and corrections.** The client chooses a load's id, such as its docket number. A new entry gets 201, and one that's already saved gets 200 and changes nothing. A correction has the next `revision`, and replaces all of the load's volumes. Any other entry gets 409.
- **Duplicates.** A second load on a number is recorded and deducted, and the ticket becomes `duplicated`. If both trucks are real, a forester moves one to an unused ticket. If one truck was entered twice, they cancel one record, which gives its volumes back.
- **Overruns.** A load that doesn't fit is deducted in full. Its `overrun` has the part that didn't fit, and the permit's `remaining` goes below zero.
- **Settlement.** A refusal is a 409 whose `tickets` has three lists of numbers: `unaccounted`, `duplicated` and `voided_but_used`.

## What's proved

These hold for every route, taking the store's library on trust:
- What a permit has used of each species is the sum of its loads' latest measurements, leaving out canceled loads.
- A permit is settled only if each of its numbers is either measured and on one load, or voided and on none. After that, its tickets, loads and totals never change.
- A number is issued once, and keeps its crew and permit. No load is removed, and no measurement is rewritten.
- Only the administrator changes users. Only a forester sets up, issues, voids, moves, cancels and settles. Only a scaler measures, and only the crew that has a load's ticket reports it.

These are proved of the functions behind two of the routes:
- A scaler's entry that's accepted is stored with the volumes that were sent, under its revision. Sending a revision that the load already has changes nothing.
- A forester's request to settle an open permit succeeds whenever its numbers are all accounted for. Otherwise the refusal lists exactly the numbers that aren't.

## What's only tested

Signing in, who may read what, which other requests are accepted, overrun flags, statements and the JSON of replies. The tests also compare the server with a plain model, race requests against each other, and inject crashes and disk faults while loads are measured. A script runs the built server on a permit with 100,000 tickets. Ranges and blank reasons are checked at run time, as each request is read.
