// Chooses who makes the trial while the patrol is backing off. A journey does if any can, and
// otherwise a retried cleanup. outages.stet says when one is due.
import ./config { Config }
import ./ledger { Saved }
import ./pool { Pool, Preference }
import ./timetable { Timetable }

// A trial goes to the user who can best spare an attempt.
pub const preference = Preference.fewest_failures

// The journey that's to make a trial now, if one is allowed.
pub fn choose_journey(saved: Saved, plan: Config, now: Moment) -> Text? {
  claim result is none or saved.outage.allows_trial(plan.back_off, now)

  if not saved.outage.allows_trial(plan.back_off, now) { return none }
  contenders = Timetable.contenders(Clock.monotonic())
  able = walkable(saved, plan).filter(journey => contenders.has(journey))
  copy try able.min_by(journey => recency(saved.histories.get(journey)?.latest.at, now))
}

// Whether a trial is allowed now, and no journey could make it.
pub fn is_left_to_cleanups(saved: Saved, plan: Config, now: Moment) -> Bool {
  saved.outage.allows_trial(plan.back_off, now) and walkable(saved, plan).is_empty()
}

// The user whose cleanup is to make a trial that's left to cleanups. This passes over those that
// would never get as far as signing in.
pub fn choose_cleanup(known: Pool, plan: Config, uncleaned: [Text]) -> Text? {
  able = uncleaned.filter(user => {
    account = known.account(user)
    account.can_sign_in(plan.lockout_count)
      and account.debt is some(debt)
      and plan.cleanup_for(user, debt) is not none
  })

  copy try able.min_by(user => pool.rank(known.account(user), preference))
}

// The journeys that aren't paused and have a ready user, in the config's order.
fn walkable(saved: Saved, plan: Config) -> List<Text> {
  ready = plan.users.filter(user => saved.pool.account(user.name).is_ready(plan.lockout_count))
  plan.journeys.filter_map(journey => {
    can_walk = ready.any(user => user.suits(journey)) and saved.pause(journey) is none
    if can_walk { copy journey.name } else { none }
  })
}

// A result that's dated ahead came from a wrong clock, and would otherwise never be the oldest.
fn recency(latest: Moment?, now: Moment) -> (Int, Moment) {
  at = latest else return (0, now)
  (if at > now { 1 } else { 2 }, at)
}
