import system { FakeDisk }

with Fs, Disk, FileInfo, FileControl = FakeDisk.new(), Turns = semaphore.Semaphore.new(1)

fn new_ledger() -> Ledger {
  io.make_folders("state")
  Ledger("state", 3)
}

test "what was saved outlasts a power loss" {
  ledger = new_ledger()
  loan = ledger.borrow(["ann"], "a") else panic("ann is free")
  expect ledger.begin_sign_in(loan) and ledger.begin_sign_in(loan)
  ledger.owe(loan, Debt { journey: "a", remembered: Map.of_pairs([("on", :json("true"))]) })

  Disk.restart(0)
  expect not ledger.begin_sign_in(loan)
  account = ledger.read().pool.account("ann")
  expect account.holder == "a" and account.debt?.remembered.get("on") == :json("true")
}

test "a damaged ledger isn't taken for an empty one" {
  ledger = new_ledger()
  io.save(
    "state/ledger.json",
    each("", `{"pool":`, `{"pool":{"accounts":{"ann":{"failed_sign_ins":-1}}}}`),
  )
  expect ledger.borrow(["ann"], "a") fails json.Error { .. }
}

shared port Holders = Tally { enter, leave }

type Tally { users: Set<Text> = Set() }

fn Tally.enter(edit self, user: Str) -> Bool { @users.add(user) }
fn Tally.leave(edit self, user: Str) { @users.swap_remove(user) }

test "journeys that want the same users take turns" with Holders = Tally {} {
  ledger = new_ledger()
  simulate(only: [], () => tasks.each_index(5, journey => {
    loan = ledger.borrow(["ann", "bob"], "{journey}") else panic("every user comes back")
    expect Holders.enter(loan.user)
    _ = tasks.sleep(1s)
    Holders.leave(loan.user)
    ledger.give_back(loan)
  }))
}
