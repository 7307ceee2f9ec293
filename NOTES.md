# Notes

## Rules that must always hold
1. A load's volumes come off one permit, exactly once, however often its entry is resent or corrected, whoever moves it and however often that's resent.
2. A permit isn't settled while one of its numbers is neither measured nor voided with a reason, or is on two loads. The refusal names every such ticket.
3. Once a permit is settled, nothing on its account changes.
4. A ticket number is issued once, belongs to one crew at a time, and never leaves its permit.
5. Everyone does only what their role allows, and a crew uses only its own tickets. The administrator manages users and their tokens, and can do and see nothing else.
6. No load or measurement is ever lost or rewritten.
7. Each act is recorded with who did it and when, and a move with the tickets that the load left and went to. A resend never undoes a later move.
8. A statement credits each counted load once, to its ticket's crew, and the crews' volumes add up to what the permit has used.
9. A species' overrun flags add up to the amount by which the permit is over its allowance.
10. A crew's replies show nothing of another crew's work, beyond what README.md lists.
11. Once a permit's loads have some volume of 1,000 species among them, it takes no volume of another that it doesn't list. Such an entry or move gets 409 `too_many_species`, until a correction, a move or a cancellation makes room.
12. A scaler never moves a load that a crew has reported or a forester has moved.
13. A statement's `unreported_loads` and `canceled_loads` are each the number of loads that its filter lists.
14. A load takes at most 100 moves, whoever makes them. A further move that would otherwise be accepted gets 409 `too_many_moves`. The load can still be reported, corrected and canceled, and so can one that was saved with more.
15. A crew is due what its counted wood earns at its latest rates, less each uncanceled advance exactly once. Its slip and the statement agree to the cent.
16. Once a permit is settled, nobody's pay on it changes, and if it has rates or an uncanceled advance, none of its wood is unpriced.
17. No crew learns another's rates or advances, and no scaler learns any.
18. No revision of a crew's rates and no advance is ever lost or rewritten. An advance can only be canceled, once.
19. A ticket changes crew only by a forester's recorded handover, and 10 times at most.
20. A handover shifts no delivered wood from one crew to another.
21. Rates that get 200 or 201 are the ones in force, unless the request repeats an `idempotency-key`.
22. Of a load that a crew can't look up, a refusal shows only that its id is in use.
23. A measurement, when saved, is credited to the crew that has the number it gives.
24. A server starts again on its own data, with the memory limit that it had when it saved it.
25. A restart changes no total, flag or pay.

## Other rules
- A load is known by an id that the crew and the mill can both read, such as the trucker's docket number. If they use two ids for one truck on one number, its ticket shows as a duplicate until a forester cancels one.
- All crews share load ids, so one can take an id for good before another's truck needs it. That truck then has to use another.
- Any forester may manage any permit.
- Only a forester voids a ticket or cancels a load. They may cancel one that isn't a duplicate, void its ticket and settle without that wood.
- A load on a voided ticket is recorded and deducted, and blocks settlement until it's moved or canceled.
- An overrun doesn't block settlement.
- A truck's name can't be blank, but may be an invisible symbol or a control character.
- Ticket numbers are unique across all permits. A block that overlaps an issued number is refused whole.
- A void, a cancellation and a settlement are final. A permit's allowances, a user's role and a reported truck can't be edited.
- A reason needs at least one visible letter, digit, punctuation mark or symbol. An invisible one that's already stored still stands.
- A ticket that's on a load can't be voided. A range is voided whole or not at all, and a ticket that's already void keeps its first reason.
- A ticket whose loads have all been canceled or moved away is unused, and can be handed over.
- A crew's resend of its own report still gets 200 once that number has been handed over. Any other report that it sends on that number gets 422 `unknown_ticket`.
- A handover whose `from` and `to` are the same gets 400 `same_crew`. A name that no user could have gets 400, as it does in a block. A crew whose token is revoked is still a crew.
- A report's `wrong_ticket` comes before `permit_settled` and `load_canceled`, and doesn't depend on its truck.
- A crew needn't report a load. A scaler may measure it anyway, and it counts the same.
- A load on a number that was never issued is refused, since no permit is known for it. So is a new load on a settled permit.
- A resent report or measurement gets the load as it is now, even once it's been corrected, moved, canceled or settled.
- The reply to a report, entry, move or cancellation has the load as it is just after the write, even under a repeated `idempotency-key`. So it may show a later change too. If a busy server can't read the load, it answers with an error though the write is saved, and a resend is safe.
- A resent move gets 200 if it's the load's latest, and 409 otherwise. That's so for a scaler or a forester, whoever made it.
- A scaler may move a load that another scaler entered or moved. If a new move needs a forester, the 403 comes before any 409 or 422.
- Sending a permit or a block again gets 409, unless the request repeats its `idempotency-key` header.
- A load may move to another crew's ticket or another open permit. Its volumes and its credit on the statement go with it. The crew that reported it still sees it.
- A crew's volumes on a statement leave out any species that it has delivered none of, even one that was entered as 0.
- A species that a permit doesn't list has an allowance of 0, so all of it is an overrun.
- Loads use up an allowance in the order that they were first measured. Correcting, moving or canceling one can change the flags of later ones.
- Paging through 100,000 loads of five species takes under 10 seconds, however they're flagged.
- Money is read by its value, as a volume is, so 18.500 is taken as 18.50, and 18.505 gets 400.
- Rates may price a species that the permit doesn't list. A revision replaces all of the last one, so a field that it leaves out goes back to its default.
- Rates count as a resend if they give the latest revision, and their values, with the defaults filled in, are that revision's. It doesn't matter which forester sends them, or in what order the species come. The same goes for an advance and its amount.
- On a settled permit, rates that are neither a resend of the latest revision nor the next one still get `wrong_revision`, and another amount under an advance's id still gets `id_taken`. `permit_settled` comes before `too_many_advances`.
- Canceling an advance again gets 200 and keeps the first reason. One that was never recorded gets 404.
- On the routes for pay, a wrong role's 403 comes first, then a bad body's 400, and then the 404 for a crew that has never had a ticket on the permit.
- A statement's `pay` lists a crew only if it has a counted load, rates or an advance, though any crew that has had a ticket has a slip.
- Ids have 1 to 64 letters, digits, `-` and `_`. So do the names of users and species, in lower case.
- The limits are 10,000 numbers in a request, 100,000 tickets on a permit, 100 loads on a ticket, 100 revisions of a load, and 50 species in a permit or an entry. A ticket number has up to 12 digits, a reason 500 characters and a truck 64. Of each species, a load may have 10,000 m³ and a permit a billion.
