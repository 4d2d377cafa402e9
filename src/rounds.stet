// Finds a user for each journey, walks it, and says how it went.
import tasks
import ./scripts { Journey }
import ./walks { Patrol }

// Walks all the journeys at the same time.
pub fn walk_each(patrol: Patrol) {
  recover(patrol)
  _ = tasks.map(patrol.plan.journeys, journey => walk_round(patrol, journey))
}

fn walk_round(patrol: Patrol, journey: Journey) {
  loan = patrol.book.borrow(patrol.plan.users_for(journey), journey.name)
    else return Console.print("{journey.name}: no user")
  user = copy loan.user
  if patrol.walk(journey, loan) is some(broke) {
    Console.print("{journey.name}: as {user}, {broke}")
  } else {
    Console.print("{journey.name}: passed as {user}")
  }
}

// Finishes what the last patrol left undone.
fn recover(patrol: Patrol) {
  if patrol.book.read().pool.accounts.any((_, account) => account.holder is not none) {
    // It was killed, so the site may still act on its last requests.
    if tasks.sleep(patrol.site.settle) is not :woke { return }
    patrol.book.end_abandoned_loans()
  }

  retry_cleanups(patrol)
}

fn retry_cleanups(patrol: Patrol) {
  known = patrol.book.read().pool
  waiting = patrol.plan.users.filter(user => {
    account = known.account(user.name)
    account.debt is not none and account.holder is none
  })

  _ = tasks.map(waiting, user => {
    (loan, debt) = patrol.book.borrow_for_cleanup(user.name) else return
    verdict = if patrol.retry_cleanup(loan, debt) { "confirmed" } else { "still not confirmed" }
    Console.print("{debt.journey}: cleanup for {user.name} {verdict}")
  })
}
