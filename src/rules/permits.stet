// How permits and their totals may change. Settling one brings in a rule of shared.stet too.
part of state

fn keep_permit_rules(before: State, after: State, edit tx: Tx) {
  is_forester = tx.role == Role.forester.code
  kept_permits = tx.keeps_rule(
    "only a forester sets up or settles a permit, and its terms never change",
    after.permits.all_changes(before.permits, (_, old_permit, new_permit) => {
      permit = new_permit else return false
      is_forester and (old_permit is none or old_permit == Permit { ..permit, settled: none })
    }),
  )
  proved require kept_permits

  own = Stamp { by: tx.user_id, at: tx.now }
  kept_permit_stamps = tx.keeps_rule(
    "a permit's new stamp has the caller's name and the time",
    after.permits.all_changes(before.permits, (_, was, permit) => {
      is_kept_or(own, was?.opened, permit?.opened)
        and is_kept_or(own, was?.settled, permit?.settled)
    }),
  )
  proved require kept_permit_stamps
}

fn keep_total_rules(before: State, after: State, edit tx: Tx) {
  kept_account_size = tx.keeps_rule(
    "an account keeps no empty total, and once it's full gains only its permit's species",
    after.used.all_changes(before.used, ((permit, species), old_total, new_total) => {
      total = new_total else return true
      is_gained = (old_total else 0) <= 0 and total > 0
      total != 0
        and (not is_gained
          or before.used.count_under(permit) < ledger.full_account_size
          or before.permits.get(permit)?.allowed.has(species) == true)
    }),
  )
  proved require kept_account_size
}
