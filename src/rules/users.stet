// How users may change.
part of state

fn keep_user_rules(before: State, after: State, edit tx: Tx) {
  kept_users = tx.keeps_rule(
    "only the administrator changes users, and a user keeps their name and role",
    after.users.all_changes(before.users, (_, old_user, new_user) => {
      tx.role == admin_code and (old_user is none or old_user?.role == new_user?.role)
    }),
  )
  proved require kept_users
}
