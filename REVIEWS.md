# Reviews

## 2027-01-07, of bd331d4
I found no wrong figure, lost data, panic or leak. There are two minor bugs, and both take a permit near its limits.

### What I tried
All of it was over HTTP, on the program from `stet build`.
- 200 random histories of 150 steps, with three crews and two permits, against a model written for this review. They covered reports, entries, moves, cancellations, voids, handovers, rates, advances and settling. Statements, slips, flags, filtered pages and what each crew sees all agreed.
- Odd numbers and text, repeated JSON fields, other lists' cursors, strangers, wrong roles, revoked tokens, and repeated or borrowed idempotency keys.
- 500 races among two handovers, a report and a repeated entry, all on one ticket.
- A kill during writes, which lost nothing that was acknowledged. A second server on the same folder, a journal cut short and a flipped bit each stop the start with a clear error.
- Data saved by the first version and by the one before handovers, then handed over, corrected and priced.
- 100,000 tickets and loads, 10 handovers of 10,000 tickets, loads of 100 revisions with 50 species, 1,000 permits and 5,000 crews.

### Bugs
1. **One early overrun makes a large permit's loads 36 times slower to list.**
   - Input: a permit allows 1,000,000 each of pine, fir, oak, ash and elm, and has 100,000 tickets. Measure a load on each, with 7 of each species. Correct the first load to add 1 of larch. Then read `GET /permits/:id/loads` to its end, following `next`, with the default `limit`.
   - Right answer: the list in a few seconds. It takes 2.0 s before the correction, and only one load's record and flag have changed.
   - What it did: it took 72 s, or 8 s with `limit=1000`. On a like permit with 50,000 flagged loads, `only_overruns=true` took 72 s too. With 10,000 loads it's 1.2 s against 0.2 s.
2. **A statement sometimes gets 500 at a size that README.md says there's room for.**
   - Input: a permit has 2,000 crews, 20 tickets each and no rates. Each crew has 20 measured loads of 50 species, which cover the same 1,000 species. Their names have 64 characters. Send `GET /permits/:id/statement`, with nothing else running.
   - Right answer: 200. README.md says that a statement has enough for "2,000 crews with 1,000 species each", and gives only a 507 at 5,000.
   - What it did: 2 of 4 tries got 500 `over_cpu`, after about 2 s. The others got 200, with 280 MB. Every try passed with 1,500 crews, with names of 32 characters, or with every species priced. It may depend on the machine's speed.

### For the owner to decide
README.md or NOTES.md allows each of these. I saw each happen, and each could hurt someone. The loads have 40 of pine, at 20.00.
1. **Should a handover guard against a truck that's still on the road?** `cal` leaves with ticket 202 and hasn't reported it, and 202 is handed to `dee`. `cal`'s report then gets 422, the scaler's entry gets 201, and the permit settles with `dee` due 800.00 and `cal` nothing. The only sign is `unreported_loads: 1`.
2. **Should unreported loads be confirmed before settling?** A scaler enters a truck on 102 by mistake. The crew's report of it on 101 gets 409 `id_taken`, "A different load has that id", though it's the same truck. Entered again under a new id, it's deducted twice, and the permit settles with 1,600.00 due.
3. **Should a scaler be able to move a load to another crew?** One moved `cal`'s unreported load to `dee`'s ticket, with no forester. `dee` was credited, and `cal` got 404 for the load and 409 for its report.
4. **Should a load that's moved to another permit keep its early place?** `dee`'s load used up a permit that allows 40, and pays nothing for overruns. A scaler then moved an older load of `cal`'s there from another permit. `dee` fell from 800.00 to 0.00, and `cal` got the 800.00.
5. **Should a crew with no tickets left still take advances?** This is the open question in NOTES.md. After `cal` hands over its last ticket, an advance of 5,000 that should have been 500 can be canceled, but the 500 gets 404. The way around is to hand a ticket back, which needs one that's still unused.
6. **Should a species that the permit doesn't list be confirmed before settling?** A load entered as `pien` was flagged as an overrun, priced at an `other_rate` of 1.00, and settled at 40.00. The correction then got 409 `permit_settled`.
7. **Should one forester be able to settle without delivered wood?** One canceled a ticket's only measured load, voided the ticket and settled. The statement shows only `canceled_loads: 1`.
8. **Should crews share load ids?** Once `dee` has used a docket number, `cal`'s truck with the same one gets 409 `id_taken`, and the scaler gets 409 `wrong_ticket`. That truck has to go under an id that isn't on its docket.
9. **Should a crew learn how much of an allowance the others have used?** With 470 of 500 used by `cal`, `dee`'s flag of 10 shows that exactly 30 was left.
10. **Should a permit settle when its pay can't be read?** With 5,000 crews of 1,000 species it did, while the statement and even one crew's slip got 507.

## 2027-01-07, a second look, of e4964bf
I found no new bug. The code is the same as in the review above, so its two bugs still stand, and I didn't run them again.

### What I tried
All of it was over HTTP, on the program from `stet build`, and in places that the review above doesn't list.
- 600 races of a settlement against a correction, new rates, an advance and its cancellation, some with a late load, a move or a new block too. Each slip and statement had just the writes that were acknowledged.
- Up to 300 slips at once on a permit of 100,000 loads and 100 crews, and bursts of 10,000-number blocks, handovers and voids. None failed, and a scaler's entries meanwhile took 0.2 s at most.
- Full memory, a journal that can't grow, and 12 stops by SIGKILL or SIGTERM while the journal was being rewritten. Nothing that was acknowledged was lost, and a token could still be revoked when it was full.
- The data folder removed, replaced or overwritten while in use, which gets writes a 503. The folder reached through a link, each of its files missing, and the version before handovers, which refuses to start on data that has them.
- Bodies that are chunked, cut short or pipelined, other methods and content types, and odd paths and queries. A token revoked halfway through a request, tokens in the log or the data, and cursors and idempotency keys across a restart.
- A slip with 1,000 species, 100 revisions and 1,000 advances at the largest amounts. Pages of loads with 100 revisions, and of permits with 1,000 species. A void of 10,000 tickets that have 10 handovers each, with the longest names and reason.

### For the owner to decide
These are new, and go on from the ten above. I saw each happen, and none breaks a rule in README.md or NOTES.md. Unless it says otherwise, `cal` has one load with 40 of pine, at 20.00.

11. **Should resent rates say that they're no longer in force?** Revision 2 mistyped pine as 200. Another forester sent 20 to mend it, and left out `revision`. That counts as a resend of revision 1, so it got 200 and a reply with pine at 20.00. The permit then settled with 8,000.00 due, and not 800.00.
12. **Should settling be tied to the statement that the forester read?** The statement showed 800.00 due. A scaler then corrected 40 to 400, and the forester's request settled the permit for good at 8,000.00.
13. **Should settling with no rates need confirming?** A forester who had forgotten them settled with 200. The rates then got 409 `permit_settled`, and `cal`'s slip is `final` with 0.00 due. A new permit with no tickets settles too, and can then never be used.
14. **Should an entry on a load's old number count once another crew has that number?** `cal` reported docket 7 on 902, the load was moved to 903, and 902 was handed to `dee`. `dee`'s own docket 7 on 902 got 409 `id_taken`, but the scaler's entry for that truck got 201, and `cal` was credited its 800.00.
15. **Should a load with no wood account for its ticket?** A scaler corrected a reported load to 0 of pine, with no reason and no forester. The permit settled with 0.00 due, and with `unreported_loads` and `canceled_loads` both 0.
16. **Should a revision of rates keep the `overrun_percent` that it leaves out?** With 30 of the 40 in overrun at 0 percent, 200.00 was due. Raising pine to 21, and sending nothing else, made it 840.00 and not 210.00.
17. **Should one check be accepted twice?** `CH-1` for 500 was recorded for `cal` on two permits, and again as `ch-1` on the first. All three came off, and the first permit settled at -200.00.
18. **Should a replaced token leave a record?** The administrator replaced `fay`'s token and used it to record an advance, which is stamped `fay`. `GET /users` shows nothing of it, and the log doesn't say whose token was replaced. `fay`'s old token just gets 401.
19. **Should a truck that arrives after settlement be recorded anywhere?** Its ticket had been voided as left over. The entry got 409 `permit_settled`, and the service keeps no trace of the wood.
20. **Should a block that's issued on the wrong permit be recoverable?** Even once its numbers were voided, the right permit got 409 `already_issued` for them, so that printed book can't be used there.
21. **Should there be a way to price a new species after 100 revisions of rates?** With no `other_rate`, fir arrived, and settling got 409 `rates_missing`. Sending revision 100 got "The next revision of these rates is 101", and 101 got 400. That permit can't settle with the fir credited to that crew.
22. **Should a crew be able to hold up settlement with its voided tickets?** `cal` reported 100 loads on one, and settling got 409. A forester has to cancel them one at a time.
23. **Should `/healthz` fail when nothing can be saved?** It gave 200 while entries got 503 for a missing data folder, or 507 for a full disk or memory.
