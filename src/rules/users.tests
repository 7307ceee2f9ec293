import ./samples { broken_rule, put_user }

test "only the administrator changes users, and a user keeps their name and role" {
  var before = State {}
  put_user(edit before, "ann", :crew)
  rule = "only the administrator changes users, and a user keeps their name and role"
  expect broken_rule(before, "admin", admin_code, state => put_user(edit state, "bo", :crew)) == ""
  expect broken_rule(before, "fay", Role.forester.code, state => put_user(edit state, "bo", :crew))
    == rule
  expect broken_rule(before, "admin", admin_code, state => put_user(edit state, "ann", :scaler))
    == rule
  expect broken_rule(before, "admin", admin_code, state => state.users.remove("ann")) == rule
}
