// Keeps the timetable: finds a user for each journey that's due, walks it, and says how it went.
import tasks
import ./blame
import ./ledger { Skip }
import ./progress { announce }
import ./recovery
import ./scripts { Journey }
import ./timetable { Schedule }
import ./trials
import ./walks { Patrol }

const turn_ended = tasks.Notify.new()

// Walks all the journeys at the same time.
pub fn walk_each(patrol: Patrol) {
  claim before take_turn(_, _) { recovery.recover returned _ }

  recovery.recover(patrol)
  make_all_due(patrol, Clock.monotonic())
  _ = tasks.map(patrol.plan.journeys, journey => {
    _ = take_turn(patrol, journey)
    Schedule.set(journey.name, :served)
  })
}

// Runs until it's canceled, or the ledger fails.
pub fn keep_walking(patrol: Patrol) {
  claim before keep_to_timetable(_, _, _) { recovery.recover returned _ }

  recovery.recover(patrol)
  start = Clock.monotonic()
  make_all_due(patrol, start)
  _ = tasks.all(
    () => tasks.map(patrol.plan.journeys, journey => keep_to_timetable(patrol, journey, start)),
    () => while tasks.sleep(patrol.plan.retry_cleanup_every.length) is :woke {
      recovery.retry_cleanups(patrol)
    },
    () => if patrol.plan.back_off is not none { call_trials(patrol) },
  )
}

// This comes before any journey's task starts, or the first to start would make the trial.
fn make_all_due(patrol: Patrol, start: MonotonicTime) {
  for journey in patrol.plan.journeys { Schedule.set(journey.name, :due_from(start)) }
}

fn keep_to_timetable(patrol: Patrol, journey: Journey, start: MonotonicTime) {
  while not tasks.is_canceled() {
    is_skipped = not take_turn(patrol, journey)
    now = Clock.monotonic()
    pause = time_to_next_turn(now - start, journey.every.length)
    Schedule.set(journey.name, if is_skipped { :skipped } else { :due_from(now + pause) })
    turn_ended.wake_all()
    timetable.rest(journey.name, pause)
  }
}

// Wakes a journey that has skipped its turn, once it's the one to make a trial.
fn call_trials(patrol: Patrol) {
  while not tasks.is_canceled() {
    var pause = 1s  // Nothing says when a count expires, or a retried cleanup frees its user.
    if Schedule.has_skips() {
      saved = patrol.book.read()
      now = Clock.now()
      if trials.choose_journey(saved, patrol.plan, now) is some(journey) { Schedule.call(journey) }
      if saved.outage.next_trial(patrol.plan.back_off) is some(due) and due > now {
        pause = min(pause, due - now)
      }
    }

    _ = turn_ended.wait(pause)
  }
}

// Returns false if the turn is skipped.
fn take_turn(patrol: Patrol, journey: Journey) -> Bool {
  claim before blame.walk_round(_, walked) { identical(walked, journey) }
  claim if succeeds { result == (blame.walk_round returned _) }

  saved = blame.walk_round(patrol, journey) catch Skip(skip) {
    announce(journey.name, "skipped, {skip.reason}")
    return false
  }

  for newest in saved { announce(journey.name, newest.describe()) }
  true
}

// Turns don't drift, and those that a slow round missed are skipped.
fn time_to_next_turn(elapsed: Duration, period: Duration) -> Duration {
  require period > 0s
  claim 0s < result <= period

  period - (elapsed - elapsed.round_down(period))
}
