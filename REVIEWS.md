# Reviews

## 2027-01-07, of bd331d4
I found no wrong figure, lost data, panic or leak. There are two minor bugs, and both take a permit near its limits.

### What I tried
All of it was over HTTP, on the program from `stet build`.
- 200 random histories of 150 steps, with three crews and two permits, against a model written for this review. They covered reports, entries, moves, cancellations, voids, handovers, rates, advances and settling. Statements, slips, flags, filtered pages and what each crew sees all agreed.
- Odd numbers and text, repeated JSON fields, other lists' cursors, strangers, wrong roles, revoked tokens, and repeated or borrowed idempotency keys.
- 500 races among two handovers, a report and a repeated entry, all on one ticket.
- A kill during writes, which lost nothing that was acknowledged. A second server on the same folder, a journal cut short and a flipped bit each stop the start with a clear error.
- Data saved by the first version and by the one before handovers, then handed over, corrected and priced.
- 100,000 tickets and loads, 10 handovers of 10,000 tickets, loads of 100 revisions with 50 species, 1,000 permits and 5,000 crews.

### Bugs
1. **One early overrun makes a large permit's loads 36 times slower to list.**
   - Input: a permit allows 1,000,000 each of pine, fir, oak, ash and elm, and has 100,000 tickets. Measure a load on each, with 7 of each species. Correct the first load to add 1 of larch. Then read `GET /permits/:id/loads` to its end, following `next`, with the default `limit`.
   - Right answer: the list in a few seconds. It takes 2.0 s before the correction, and only one load's record and flag have changed.
   - What it did: it took 72 s, or 8 s with `limit=1000`. On a like permit with 50,000 flagged loads, `only_overruns=true` took 72 s too. With 10,000 loads it's 1.2 s against 0.2 s.
2. **A statement sometimes gets 500 at a size that README.md says there's room for.**
   - Input: a permit has 2,000 crews, 20 tickets each and no rates. Each crew has 20 measured loads of 50 species, which cover the same 1,000 species. Their names have 64 characters. Send `GET /permits/:id/statement`, with nothing else running.
   - Right answer: 200. README.md says that a statement has enough for "2,000 crews with 1,000 species each", and gives only a 507 at 5,000.
   - What it did: 2 of 4 tries got 500 `over_cpu`, after about 2 s. The others got 200, with 280 MB. Every try passed with 1,500 crews, with names of 32 characters, or with every species priced. It may depend on the machine's speed.

### For the owner to decide
README.md or NOTES.md allows each of these. I saw each happen, and each could hurt someone. The loads have 40 of pine, at 20.00.
1. **Should a handover guard against a truck that's still on the road?** `cal` leaves with ticket 202 and hasn't reported it, and 202 is handed to `dee`. `cal`'s report then gets 422, the scaler's entry gets 201, and the permit settles with `dee` due 800.00 and `cal` nothing. The only sign is `unreported_loads: 1`.
2. **Should unreported loads be confirmed before settling?** A scaler enters a truck on 102 by mistake. The crew's report of it on 101 gets 409 `id_taken`, "A different load has that id", though it's the same truck. Entered again under a new id, it's deducted twice, and the permit settles with 1,600.00 due.
3. **Should a scaler be able to move a load to another crew?** One moved `cal`'s unreported load to `dee`'s ticket, with no forester. `dee` was credited, and `cal` got 404 for the load and 409 for its report.
4. **Should a load that's moved to another permit keep its early place?** `dee`'s load used up a permit that allows 40, and pays nothing for overruns. A scaler then moved an older load of `cal`'s there from another permit. `dee` fell from 800.00 to 0.00, and `cal` got the 800.00.
5. **Should a crew with no tickets left still take advances?** This is the open question in NOTES.md. After `cal` hands over its last ticket, an advance of 5,000 that should have been 500 can be canceled, but the 500 gets 404. The way around is to hand a ticket back, which needs one that's still unused.
6. **Should a species that the permit doesn't list be confirmed before settling?** A load entered as `pien` was flagged as an overrun, priced at an `other_rate` of 1.00, and settled at 40.00. The correction then got 409 `permit_settled`.
7. **Should one forester be able to settle without delivered wood?** One canceled a ticket's only measured load, voided the ticket and settled. The statement shows only `canceled_loads: 1`.
8. **Should crews share load ids?** Once `dee` has used a docket number, `cal`'s truck with the same one gets 409 `id_taken`, and the scaler gets 409 `wrong_ticket`. That truck has to go under an id that isn't on its docket.
9. **Should a crew learn how much of an allowance the others have used?** With 470 of 500 used by `cal`, `dee`'s flag of 10 shows that exactly 30 was left.
10. **Should a permit settle when its pay can't be read?** With 5,000 crews of 1,000 species it did, while the statement and even one crew's slip got 507.
