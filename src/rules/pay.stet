// How rates and advances may change. The two rules in shared.stet guard them too.
part of state

fn keep_rate_rules(before: State, after: State, edit tx: Tx) {
  is_forester = tx.role == Role.forester.code
  kept_rates = tx.keeps_rule(
    "only a forester adds a revision of a crew's rates, and none is rewritten",
    after.rates.all_changes(before.rates, (_, old_history, new_history) => {
      (earlier, later) = (old_history?.revisions else [], new_history?.revisions else [])
      old_history == new_history
        or (is_forester
          and later.size == earlier.size + 1
          and later.first_items(earlier.size) == earlier)
    }),
  )
  proved require kept_rates

  own = Stamp { by: tx.user_id, at: tx.now }
  kept_rate_stamps = tx.keeps_rule(
    "a revision's new stamp has the caller's name and the time",
    after.rates.all_changes(before.rates, (_, was, history) => {
      history?.revisions.size == was?.revisions.size or history?.revisions.last()?.set == own
    }),
  )
  proved require kept_rate_stamps
}

fn keep_advance_rules(before: State, after: State, edit tx: Tx) {
  is_forester = tx.role == Role.forester.code
  kept_advances = tx.keeps_rule(
    "only a forester records or cancels an advance, and each only once",
    after.advances.all_changes(before.advances, (_, old_advance, new_advance) => {
      advance = new_advance else return false
      is_forester and (old_advance is none or old_advance == Advance { ..advance, canceled: none })
    }),
  )
  proved require kept_advances

  own = Stamp { by: tx.user_id, at: tx.now }
  kept_advance_stamps = tx.keeps_rule(
    "an advance's new stamp has the caller's name and the time",
    after.advances.all_changes(before.advances, (_, was, advance) => {
      is_kept_or(own, was?.paid, advance?.paid)
        and is_kept_or(own, was?.canceled?.decided, advance?.canceled?.decided)
    }),
  )
  proved require kept_advance_stamps
}
