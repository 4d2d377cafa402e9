import system { FakeDisk }
import ./scripts { Period, SignIn }
import ./timetable { Timetable }

with Fs, Disk, FileInfo, FileControl = FakeDisk.new(),
  LockQueue = semaphore.Semaphore.new(1),
  Line = waiting.LineState.new(),
  Timetable = timetable.TimetableState.new()

fn new_ledger() -> Ledger {
  io.make_folders("state")
  Ledger("state", 3)
}

// Borrows for a journey that has no limits, and never backs off.
fn Ledger.borrow_for(self, candidates: [Text], name: Str) -> Loan? {
  journey = Journey { name, every: Period.of(1m) }
  sign_in = json.decode<SignIn>(`{"submit": {"name": "sign in", "path": "/"}}`)
  plan = Config { site: "", lockout_count: 3, users: [], sign_in, journeys: [journey] }
  @borrow(plan, journey, candidates, :first_walk)
}

test "what was saved outlasts a power loss" {
  ledger = new_ledger()
  loan = ledger.borrow_for(["ann"], "a") else panic("ann is free")
  expect ledger.begin_sign_in(loan, :first_try) and ledger.begin_sign_in(loan, :first_try)
  ledger.owe(loan, Debt { journey: "a", remembered: Map.of_pairs([("on", :json("true"))]) })

  Disk.restart(0)
  expect not ledger.begin_sign_in(loan, :first_try)
  account = ledger.read().pool.account("ann")
  expect account.holder == "a" and account.debt?.remembered.get("on") == :json("true")
}

test "a damaged ledger isn't taken for an empty one" {
  ledger = new_ledger()
  io.save(
    "state/ledger.json",
    each("", `{"pool":`, `{"pool":{"accounts":{"ann":{"failed_sign_ins":-1}}}}`),
  )
  expect ledger.borrow_for(["ann"], "a") fails json.Error { .. }
}
