// The rules that guard several tables alike.
part of state

fn keep_shared_rules(before: State, after: State, edit tx: Tx) {
  kept_reasons = tx.keeps_rule(
    "a new void, move or cancellation has a reason that can be read",
    after.tickets.all_new_values(before.tickets, ticket => ticket.voided?.reason, is_explained)
      and after.loads.all_new_values(before.loads, load => load.moves.last()?.reason, is_explained)
      and after.loads.all_new_values(before.loads, load => load.canceled?.reason, is_explained)
      and after.advances.all_new_values(
        before.advances,
        advance => advance.canceled?.reason,
        is_explained,
      ),
  )
  proved require kept_reasons

  kept_closed = tx.keeps_rule(
    "nothing changes on a settled permit",
    after.tickets.all_changes(
      before.tickets,
      (_, _, ticket) => not after.is_settled(ticket?.permit),
    )
      and after.loads.all_changes(before.loads, (_, old_load, new_load) => {
        not after.is_settled(old_load?.permit) and not after.is_settled(new_load?.permit)
      })
      and after.used.all_changes(before.used, ((permit, _), _, _) => not after.is_settled(permit))
      and after.rates.all_changes(before.rates, ((permit, _), _, _) => not after.is_settled(permit))
      and after.advances.all_changes(
        before.advances,
        ((permit, _, _), _, _) => not after.is_settled(permit),
      ),
  )
  proved require kept_closed
}

fn is_explained(reason: Reason?) -> Bool { values.is_readable(reason else return true) }

fn is_kept_or(own: Stamp, earlier: Stamp?, later: Stamp?) -> Bool {
  later == earlier or later == own
}
