// Keeps the timetable: finds a user for each journey that's due, walks it, and says how it went.
import io
import printf
import tasks
import time
import ./pool { Preference }
import ./results { Outcome, Result }
import ./scripts { Journey }
import ./walks { Patrol }

// Walks all the journeys at the same time.
pub fn walk_each(patrol: Patrol) {
  recover(patrol)
  _ = tasks.map(patrol.plan.journeys, journey => walk_round(patrol, journey))
}

// Runs until it's canceled, or the ledger fails.
pub fn keep_walking(patrol: Patrol) {
  recover(patrol)
  _ = tasks.all(
    () => tasks.map(patrol.plan.journeys, journey => keep_to_timetable(patrol, journey)),
    () => while tasks.sleep(patrol.plan.retry_cleanup_every.length) is :woke {
      retry_cleanups(patrol)
    },
  )
}

fn keep_to_timetable(patrol: Patrol, journey: Journey) {
  start = Clock.monotonic()
  loop {
    walk_round(patrol, journey)
    pause = time_to_next_turn(Clock.monotonic() - start, journey.every.length)
    if tasks.sleep(pause) is not :woke { return }
  }
}

// Turns don't drift, and those that a slow round missed are skipped.
fn time_to_next_turn(elapsed: Duration, period: Duration) -> Duration {
  require period > 0s
  claim 0s < result <= period

  period - (elapsed - elapsed.round_down(period))
}

// After a spoiled user, a second walk finds out how the site itself is.
fn walk_round(patrol: Patrol, journey: Journey) {
  candidates = patrol.plan.users_for(journey)
  first = walk_with_one_of(patrol, journey, candidates, :longest_rested) else return
  :spoiled_user(suspect, refusal) = first else return record(patrol, journey, first)

  others = candidates.filter(user => user != suspect)
  second = walk_with_one_of(patrol, journey, others, :most_trusted) else return
  if second is :no_user {
    unresolved = patrol.book.read().histories.get(journey.name)?.unresolved_failure()
    return record(patrol, journey, results.weigh_alone(suspect, refusal, unresolved))
  }

  for outcome in results.weigh(first, second) { record(patrol, journey, outcome) }
}

// Returns none if the patrol was stopped while it waited for a user.
fn walk_with_one_of(
  patrol: Patrol,
  journey: Journey,
  candidates: [Text],
  preference: Preference,
) -> Outcome? {
  loan = patrol.book.borrow(candidates, journey.name, preference)
    else return if tasks.is_canceled() { none } else { Outcome.no_user }
  user = copy loan.user
  results.outcome_of(user, patrol.walk(journey, loan))
}

fn record(patrol: Patrol, journey: Journey, outcome: Outcome) {
  if outcome is :spoiled_user(user, broke) { patrol.book.set_aside(user, "{broke}") }
  newest = Result { at: Clock.now(), outcome }
  patrol.book.record(journey.name, newest)
  announce(journey.name, newest.describe())
}

// Unlike a print, this doesn't hold up the other journeys while nobody is reading.
fn announce(journey: Str, news: Str) {
  line = printf.replace_control_chars("{time.format_ms(Clock.now())} {journey}: {news}")
  as_cleanup(() => io.write_stdout("{line}\n"))
}

// Finishes what the last patrol left undone.
fn recover(patrol: Patrol) {
  if patrol.book.read().pool.accounts.any((_, account) => account.holder is not none) {
    // It was killed, so the site may still act on its last requests.
    if tasks.sleep(patrol.site.settle) is not :woke { return }
    patrol.book.end_abandoned_loans()
  }

  retry_cleanups(patrol)
}

fn retry_cleanups(patrol: Patrol) {
  known = patrol.book.read().pool
  waiting = patrol.plan.users.filter(user => {
    account = known.account(user.name)
    account.debt is not none and account.holder is none
  })

  _ = tasks.map(waiting, user => {
    (loan, debt) = patrol.book.borrow_for_cleanup(user.name) else return
    verdict = if patrol.retry_cleanup(loan, debt) { "confirmed" } else { "still not confirmed" }
    announce(debt.journey, "cleanup for {user.name} {verdict}")
  })
}
