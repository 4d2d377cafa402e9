// These tests have several journeys borrow at once. They share ledger.tests' helpers.
import system { FakeDisk }
import ./timetable { Timetable }

with Fs, Disk, FileInfo, FileControl = FakeDisk.new(),
  LockQueue = semaphore.Semaphore.new(1),
  Line = waiting.LineState.new(),
  Timetable = timetable.TimetableState.new()

shared port Holders = Tally { enter, leave }

type Tally { users: Set<Text> = Set() }

fn Tally.enter(edit self, user: Str) -> Bool { @users.add(user) }
fn Tally.leave(edit self, user: Str) { @users.swap_remove(user) }

test "journeys that want the same users take turns" with Holders = Tally {} {
  ledger = new_ledger()
  simulate(only: [], () => tasks.each_index(5, journey => {
    loan = ledger.borrow_for(["ann", "bob"], "{journey}") else panic("every user comes back")
    expect Holders.enter(loan.user)
    _ = tasks.sleep(1s)
    Holders.leave(loan.user)
    ledger.give_back(loan)
  }))
}

// Who has asked for which users and not yet had one, in the order that they asked.
shared port Askers = Asked { ask, is_first_for }

type Asked { pending: List<(Text, List<Text>)> = [] }

fn Asked.ask(edit self, journey: Str, users: [Text]) { @pending.push((journey, users)) }

// Notes that the journey got the user, and returns whether no earlier one could have had it.
fn Asked.is_first_for(edit self, journey: Str, user: Str) -> Bool {
  first = copy @pending.first_where(((_, users)) => users.has(user))?.0
  @pending.retain(((name, _)) => name != journey)
  first == journey
}

table Suited | users: List<Text> {
  ann        | ["ann"]
  bob        | ["bob"]
  ann_or_bob | ["ann", "bob"]
  anyone     | ["ann", "bob", "cy"]
}

// These are in halves of a second, so that they often fall together.
type Halves = Int where 0 <= it <= 4
data Habit { suited: Suited, rests: Halves, keeps: Halves }
type Habits = List<Habit> where 3 <= it.size <= 7

test "a user goes to the journey that has waited longest, of those that may take it" (
  habits: Habits,
) with Askers = Asked {} {
  ledger = new_ledger()
  tasks.each_index(
    habits.size,
    at => for _ in 0..4 {
      habit = habits[at]
      _ = tasks.sleep(500ms * habit.rests)
      Askers.ask("{at}", habit.suited.users)
      loan = ledger.borrow_for(habit.suited.users, "{at}") else panic("every user comes back")
      expect Askers.is_first_for("{at}", loan.user)
      _ = tasks.sleep(500ms * habit.keeps)
      ledger.give_back(loan)
    },
  )
}

test "a journey that waits doesn't keep a later one from a user that it can't take itself" {
  ledger = new_ledger()
  held = ledger.borrow_for(["ann"], "a") else panic("ann is free")
  start = Clock.monotonic()
  _ = tasks.race(
    () => ledger.borrow_for(["ann"], "b") catch _ { none },
    () => {
      _ = tasks.sleep(100ms)
      expect (ledger.borrow_for(["ann", "bob"], "c") catch _ { none })?.user == "bob"
    },
  )

  expect Clock.monotonic() - start < 200ms
  ledger.give_back(held)

  // Nor does it once it has stopped waiting.
  expect ledger.borrow_for(["ann"], "d")?.user == "ann"
}
