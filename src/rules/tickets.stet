// How tickets may change. The two rules in shared.stet guard them too.
part of state

fn keep_ticket_rules(before: State, after: State, edit tx: Tx) {
  is_forester = tx.role == Role.forester.code
  kept_tickets = tx.keeps_rule(
    "only a forester issues or voids a number, and each only once",
    after.tickets.all_changes(before.tickets, (_, old_ticket, new_ticket) => {
      ticket = new_ticket else return false
      was = old_ticket else return is_forester
      is_forester
        and was == Ticket { ..ticket, voided: none, crew: was.crew, handovers: was.handovers }
    }),
  )
  proved require kept_tickets

  kept_handovers = tx.keeps_rule(
    "a ticket changes crew only by a recorded handover, while it's unused, and 10 times at most",
    after.tickets.all_changes(before.tickets, (number, old_ticket, new_ticket) => {
      ticket = new_ticket else return true
      was = old_ticket else return ticket.handovers.is_empty()
      (earlier, later) = (was.handovers, ticket.handovers)
      if ticket.crew == was.crew { return later == earlier }
      later.size == earlier.size + 1
        and later.size <= 10
        and later.first_items(earlier.size) == earlier
        and later.last()?.from == was.crew
        and later.last()?.to == ticket.crew
        and ticket.voided is none
        and before.loads.count_by(it => it.ticket, number) == 0
    }),
  )
  proved require kept_handovers

  own = Stamp { by: tx.user_id, at: tx.now }
  kept_ticket_stamps = tx.keeps_rule(
    "a ticket's new stamp has the caller's name and the time",
    after.tickets.all_changes(before.tickets, (_, was, ticket) => {
      is_kept_or(own, was?.issued, ticket?.issued)
        and is_kept_or(own, was?.voided?.decided, ticket?.voided?.decided)
        and (ticket?.handovers.size == (was?.handovers.size else 0)
          or ticket?.handovers.last()?.decided == own)
    }),
  )
  proved require kept_ticket_stamps
}
