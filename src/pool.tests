import ./accounts { Debt }

const noon = Moment.from_seconds(1_800_000_000)
const everyone: List<Text> = ["ann", "bob"]

test "users are lent to one journey each, and take turns" {
  var pool = Pool.new()
  expect pool.lend(everyone, "a", 3, noon) == "ann"
  expect pool.lend(everyone, "b", 3, noon + 1s) == "bob"
  expect pool.lend(everyone, "c", 3, noon + 2s) is none

  for user in everyone { pool.edit_account(user, account => account.give_back()) }
  expect pool.lend(everyone.reversed(), "c", 3, noon + 3s) == "ann"
  expect pool.lend([], "d", 3, noon) is none
}

test "a user with a change left behind is only lent for its cleanup" {
  var pool = Pool.new()
  pool.edit_account("ann", account => account.owe(Debt { journey: "a", remembered: Map() }))
  expect pool.lend(["ann"], "a", 3, noon) is none

  expect pool.edit_account("ann", account => account.lend_for_cleanup(3))?.journey == "a"
  expect pool.edit_account("ann", account => account.lend_for_cleanup(3)) is none

  pool.edit_account("ann", account => {
    account.confirm_cleanup()
    account.give_back()
  })

  expect pool.lend(["ann"], "a", 3, noon) == "ann"
}

test "sign-ins stop one short of the lockout count, even if that is lowered" {
  lockout_count = each(2..6)
  var account = Account.new(), begun = 0
  while account.begin_sign_in(lockout_count) { begun += 1 }
  expect begun == lockout_count - 1
  expect not account.begin_sign_in(2) and not account.is_ready(lockout_count)

  account.confirm_sign_in()
  expect account.is_ready(lockout_count)
}

test "a spoiled user isn't lent until it's restored" {
  var pool = Pool.new()
  pool.edit_account("ann", account => account.set_aside("locked"))
  expect pool.lend(["ann"], "a", 3, noon) is none
  pool.edit_account("ann", account => account.restore())
  expect pool.lend(["ann"], "a", 3, noon) == "ann"
}
