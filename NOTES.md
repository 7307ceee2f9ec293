# Notes

## Open questions
SPEC.md leaves these open. Each has the answer that the program gives today.
- **What makes two entries the same load?** A ticket number can't, since it may be on two loads. So the client names each load by an id that the crew and the mill can both read, such as the trucker's docket number. If they use different ids for one truck, its ticket shows as a duplicate until a forester cancels one.
- **Who hands out tokens?** An administrator, who can do nothing else.
- **Does a permit belong to one forester?** No. The service is for one company, any forester may manage any permit, and each act records who did it.
- **Who may void a ticket?** Only a forester, since a crew that could void its own tickets could hide a load.
- **What if a load turns up on a voided ticket?** It's recorded and deducted, and it blocks settlement until a forester moves or cancels it. SPEC.md doesn't list this among the reasons to refuse.
- **Does an overrun block settlement?** No. The wood has been cut, so it's deducted in full and flagged.

## Rules that must always hold
1. A load's volumes come off its permit exactly once, however often its entry is resent or corrected.
2. A permit isn't settled while one of its numbers is neither measured nor voided with a reason, or is on two loads. The refusal names every such ticket.
3. Once a permit is settled, nothing on its account changes.
4. A ticket number is issued once, to one crew on one permit.
5. Everyone does only what their role allows, and a crew uses only its own tickets.
6. No load or measurement is ever lost or rewritten.
