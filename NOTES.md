# Notes

## Rules that must always hold
1. A load's volumes come off one permit, exactly once, however often it's resent, corrected or moved.
2. A permit isn't settled while one of its numbers is neither measured nor voided with a reason, or is on two loads. The refusal names every such ticket. If it has rates or an uncanceled advance, it isn't settled with unpriced wood either.
3. Once a permit is settled, nothing on its account changes, and nor does anyone's pay on it.
4. A ticket number is issued once, never leaves its permit, and belongs to one crew at a time. It changes crew only by a forester's recorded handover, 10 times at most, which shifts no delivered wood.
5. Everyone does only what their role allows. A crew uses only its own tickets, and a scaler never moves a load that a crew has reported or a forester has moved. The administrator manages users and their tokens, and can do and see nothing else.
6. No load, measurement, revision of rates or advance is ever lost or rewritten. An advance can only be canceled, once.
7. Each act is recorded with who did it and when, and a move with the tickets that the load left and went to. A resend never undoes a later move.
8. A measurement, when saved, is credited to the crew that has the number it gives.
9. A statement credits each counted load once, to its ticket's crew, and the crews' volumes add up to what the permit has used. Its `unreported_loads` and `canceled_loads` are each the number of loads that its filter lists.
10. A species' overrun flags add up to the amount by which the permit is over its allowance.
11. A crew is due what its counted wood earns at its latest rates, less each uncanceled advance exactly once. Its slip and the statement agree to the cent.
12. Rates that get 200 or 201 are the ones in force, unless the request repeats an `idempotency-key`.
13. A crew's replies show nothing of another crew's work, beyond what README.md lists. Of a load that it can't look up, a refusal shows only that its id is in use. No crew learns another's rates or advances, and no scaler learns any.
14. Once a permit's loads have some volume of 1,000 species among them, it takes no volume of another that it doesn't list, until a correction, a move or a cancellation makes room.
15. A load takes at most 100 moves, whoever makes them. It can still be reported, corrected and canceled, and so can one that was saved with more.
16. A server starts again on its own data, with the memory limit that it had, and a restart changes no total, flag or pay.

## Other rules

### Permits and tickets
- Any forester may manage any permit. A crew whose token is revoked is still a crew.
- A void and a cancellation are final. A permit's allowances, a user's role and a reported truck can't be edited.
- Ticket numbers are unique across all permits. A block, a void or a handover is saved whole or not at all.
- A ticket that's on a load can't be voided, and one that's already void keeps its first reason. A ticket whose loads have all been canceled or moved away is unused.
- A handover's refusals come in this order: 400 for a bad name, `bad_range` or `same_crew`, 404 or `permit_settled`, and `unknown_crew`. Then the lowest number that can't be handed over is named, with the first that applies of `unknown_ticket`, `wrong_crew`, `ticket_in_use` and `too_many_handovers`.
- Sending a permit, a block or a handover again is a new request, unless it repeats its `idempotency-key` header.
- A species that a permit doesn't list has an allowance of 0, so all of it is an overrun. An overrun takes `remaining` below zero, and doesn't block settlement.

### Reports and entries
- A load that no crew has reported may be measured, and counts the same. It's unreported while it's measured and not canceled.
- A load on a number that was never issued is refused. One on a voided ticket is recorded and deducted, and blocks settlement until it's moved or canceled.
- A load's id is taken for good, so another crew's truck with the same docket number has to use another.
- An entry may give a number that its load has been moved off, while that number's crew is the crew of the load's ticket. Otherwise it gets `wrong_ticket`, after any other refusal, unless it's a resend.
- A report on a number that its load has never been on gets `wrong_ticket` if the crew may look that load up. That comes before `permit_settled` and `load_canceled`, and doesn't depend on its truck.
- A crew's resend of its own report still gets 200 once that number has been handed over. Any other report that it sends on that number gets `unknown_ticket`.
- The reply to a report, entry, move or cancellation has the load as it is just after the write. That's so for a resend or a repeated `idempotency-key` too, even once the load has been corrected, moved, canceled or settled. If a busy server can't read the load, it answers with an error though the write is saved, and a resend is safe.

### Moves and cancellations
- A load may move to another crew's ticket or another open permit. Its volumes, its credit and its place in the order for overruns go with it.
- A move with the same `from`, `to` and `reason` as an earlier one is a resend, whoever made it. It gets 200 if it's the load's latest, and 409 otherwise.
- If a new move needs a forester, the 403 comes before any 409 or 422. `too_many_moves` comes last.
- A forester may cancel a load that isn't a duplicate, void its ticket and settle without that wood. A canceled load counts in `canceled_loads` whether or not it was measured, and stays with the crew that had its ticket then.

### Pay
- A crew has a slip, and takes rates and advances, on any permit where it has ever had a ticket. Any other crew gets 404, after a wrong role's 403 and a bad body's 400.
- A statement's `pay` lists a crew only if it has a counted load, rates or an advance. A crew's volumes leave out any species that it has delivered none of, even one that was entered as 0.
- Rates may price a species that the permit doesn't list. A field that a revision leaves out goes back to its default.
- Rates or an advance count as a resend by their values, with the defaults filled in, whichever forester sends them and in whatever order the species come. An advance may be resent even once it's canceled.
- On a settled permit, a resend still gets 200, and `wrong_revision` and `id_taken` come before `permit_settled`. That comes before `too_many_advances`.
- Canceling an advance again gets 200 and keeps the first reason. One that was never recorded gets 404.

### Input and lists
- Money and volumes are read by their value, so 18.500 is taken as 18.50, and 18.505 gets 400.
- A reason needs at least one visible letter, digit, punctuation mark or symbol. An invisible one that's already stored still stands. A truck's name can't be blank, but may be invisible.
- A garbled `from` gives a list's first page, and no error. A page of large loads may end before its `limit`, at the same load however they're flagged.
- Paging through 100,000 loads of five species takes under 10 seconds, however they're flagged.
