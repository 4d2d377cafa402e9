// Takes over from the last patrol, and retries the cleanups that are outstanding.
import tasks
import ./ledger { Ledger, Skip }
import ./progress { announce }
import ./trials
import ./walks { Patrol }

// Finishes what the last patrol left undone.
pub fn recover(patrol: Patrol) {
  claim if succeeds { Ledger.take_over returned _ }
  claim before retry_cleanups(_) { Ledger.take_over returned _ }

  patrol.book.take_over()
  if patrol.book.read().pool.has_loans() {
    // It was killed, so the site may still act on its last requests.
    if tasks.sleep(patrol.site.settle) is not :woke { return }
    patrol.book.end_abandoned_loans()
  }

  retry_cleanups(patrol)
}

pub fn retry_cleanups(patrol: Patrol) {
  saved = patrol.book.read()
  var uncleaned = patrol.plan.users.map(user => copy user.name).filter(user => {
    account = saved.pool.account(user)
    account.debt is not none and account.holder is none
  })

  // One goes first, as the trial, and the others only follow if it signs in.
  if saved.outage.is_backing_off(patrol.plan.back_off) {
    first = trials.choose_cleanup(saved.pool, patrol.plan, uncleaned) else return
    retry_cleanup(patrol, first)
    if tasks.is_canceled() or patrol.book.read().outage.is_backing_off(patrol.plan.back_off) {
      return
    }

    uncleaned.retain(user => user != first)
  }

  _ = tasks.map(uncleaned, user => retry_cleanup(patrol, user))
}

fn retry_cleanup(patrol: Patrol, user: Str) {
  lent = patrol.book.borrow_for_cleanup(patrol.plan, user) catch Skip(_) { return }
  (loan, debt) = take lent else return
  verdict = if patrol.retry_cleanup(loan, debt) { "confirmed" } else { "still not confirmed" }
  announce(debt.journey, "cleanup for {user} {verdict}")
}
