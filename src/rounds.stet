// Runs a task for each journey, for one turn or until the patrol is stopped, and prints the
// results.
import tasks
import ./blame
import ./ledger { Skip }
import ./progress { announce }
import ./recovery
import ./scripts { Journey }
import ./timetable { Timetable }
import ./trials
import ./walks { Patrol }

// Walks all the journeys at the same time.
pub fn walk_each(patrol: Patrol) {
  claim before take_turn(_, _) { recovery.recover returned _ }

  recovery.recover(patrol)
  _ = timetable.start(patrol.plan.journeys)
  _ = tasks.map(patrol.plan.journeys, journey => {
    _ = take_turn(patrol, journey)
    Timetable.set(journey.name, :served)
  })
}

// Runs until it's canceled, or the ledger fails.
pub fn keep_walking(patrol: Patrol) {
  claim before keep_to_timetable(_, _, _) { recovery.recover returned _ }

  recovery.recover(patrol)
  start = timetable.start(patrol.plan.journeys)
  _ = tasks.all(
    () => tasks.map(patrol.plan.journeys, journey => keep_to_timetable(patrol, journey, start)),
    () => while tasks.sleep(patrol.plan.retry_cleanup_every.length) is :woke {
      recovery.retry_cleanups(patrol)
    },
    () => if patrol.plan.back_off is not none { call_trials(patrol) },
  )
}

fn keep_to_timetable(patrol: Patrol, journey: Journey, start: MonotonicTime) {
  while not tasks.is_canceled() {
    is_skipped = not take_turn(patrol, journey)
    timetable.wait_for_next_turn(journey, start, is_skipped)
  }
}

// Wakes a journey that has skipped its turn, once it's the one to make a trial.
fn call_trials(patrol: Patrol) {
  while not tasks.is_canceled() {
    var pause = 1s  // Nothing says when a count expires, or a retried cleanup frees its user.
    if Timetable.has_skips() {
      saved = patrol.book.read()
      now = Clock.now()
      if trials.choose_journey(saved, patrol.plan, now) is some(journey) { Timetable.call(journey) }
      if saved.outage.next_trial(patrol.plan.back_off) is some(due) and due > now {
        pause = min(pause, due - now)
      }
    }

    timetable.wait_for_a_turn_to_end(pause)
  }
}

// Returns false if the turn is skipped.
fn take_turn(patrol: Patrol, journey: Journey) -> Bool {
  claim before blame.walk_round(_, walked) { identical(walked, journey) }
  claim if succeeds { result == (blame.walk_round returned _) }

  saved = blame.walk_round(patrol, journey) catch Skip(skip) {
    announce(journey.name, "skipped, {skip.reason}")
    return false
  }

  for newest in saved { announce(journey.name, newest.describe()) }
  true
}
