// Says how the site and the test users are, from the ledger.
must only panic explicitly

import printf
import time
import ./accounts { Account }
import ./config { Config }
import ./ledger { Saved }
import ./results { History, Result }
import ./scripts { Journey }

pub table Health  | exit_code: u8 | summary: Str {
  well            | 0             | "All is well."
  site_failing    | 1             | "The site is failing."
  needs_attention | 4             | "No site failure is known, but the patrol needs attention."
}

spec fn has_recent_pass(plan: Config, saved: Saved, journey: Journey, now: Moment) -> Bool {
  round = journey.every.length + journey.timeout.length + plan.settle.length
  saved.histories.get(journey.name) is some(history)
    and history.latest.outcome is :passed(_)
    and now - history.latest.at <= round * 2
    and history.latest.at - now <= round * 2
}

// Whether no walk is on its way to undo the user's change, or one has tried and failed.
spec fn is_left_changed(account: Account) -> Bool {
  account.debt is some(debt) and (account.holder is none or debt.problem is not none)
}

spec fn is_sound(account: Account, lockout_count: Int) -> Bool {
  account.spoiled is none
    and not is_left_changed(account)
    and (account.holder is not none or account.failed_sign_ins < lockout_count - 1)
}

pub fn health(plan: Config, saved: Saved, now: Moment) -> Health {
  // All is said to be well exactly when the passes are recent, nothing is held up, and the users
  // are sound, including any who has left the config with a change.
  claim (result is :well)
    == (every journey in plan.journeys { has_recent_pass(plan, saved, journey, now) }
      and every journey in plan.journeys { saved.pause(journey) is none }
      and (plan.back_off is none or saved.outage.wait is none)
      and every user in plan.users { is_sound(saved.pool.account(user.name), plan.lockout_count) }
      and every _, account in saved.pool.accounts {
        account.debt is none or is_sound(account, plan.lockout_count)
      })

  // The site is said to be failing for just as long as a journey has an unresolved failure.
  claim (result is :site_failing) == any journey in plan.journeys {
    saved.histories.get(journey.name) is some(history) and history.unresolved_failure() is not none
  }

  if plan.journeys.any(journey => is_failing(saved.histories.get(journey.name))) {
    return :site_failing
  }

  is_covered = plan.journeys.all(journey => {
    history = saved.histories.get(journey.name) else return false
    history.latest.outcome is :passed(_) and not is_overdue(plan, journey, history.latest, now)
  })

  is_pool_sound =
    listed_users(plan, saved).all(user => { troubles(plan, saved.pool.account(user)).is_empty() })

  is_held_up = saved.outage.is_backing_off(plan.back_off)
    or plan.journeys.any(journey => saved.pause(journey) is not none)
  if is_covered and is_pool_sound and not is_held_up { :well } else { :needs_attention }
}

fn is_failing(history: read History?) -> Bool {
  history is some(known) and known.unresolved_failure() is not none
}

// An old pass says nothing about the site today. This allows for two slow rounds. A result
// that's dated further ahead than that came from a wrong clock, and may be of any age.
fn is_overdue(plan: Config, journey: Journey, latest: Result, now: Moment) -> Bool {
  (now - latest.at).abs() > (journey.every.length + journey.timeout.length + plan.settle.length) * 2
}

// A user who has left the config is still listed while a change of ours is left behind.
fn listed_users(plan: Config, saved: Saved) -> List<Text> {
  claim every name: Text {
    result.has(name)
      == (saved.pool.account(name).debt is not none or any user in plan.users { user.name == name })
  }

  var users: Set<Text> = Set.of(plan.users.map(user => copy user.name))
  for user, account in saved.pool.accounts {
    invariant every name: Text {
      users.has(name)
        == ((saved.pool.account(name).debt is not none and not _rest.has(name))
          or any listed in plan.users { listed.name == name })
    }

    if account.debt is not none { users.add(user) }
  }

  users.keys()
}

// A user on loan has a counted sign-in or a debt as a matter of course, so those aren't troubles.
fn troubles(plan: Config, account: Account) -> List<Text> {
  claim result.is_empty() == is_sound(account, plan.lockout_count)

  var found = List<Text>()
  if account.spoiled is some(reason) { found.push("SPOILED, {reason}") }
  if account.debt is some(debt) {
    if debt.problem is some(problem) {
      found.push("NOT CLEANED UP after {debt.journey}, {problem}")
    } else if account.holder is none {
      found.push("NOT CLEANED UP after {debt.journey}")
    }
  }

  if account.holder is none and not account.has_attempt_left(plan.lockout_count) {
    until = account.expiry(plan.failure_lifetime()).map(due => " until {time.format_ms(due)}")
    found.push("OUT OF SIGN-IN ATTEMPTS{until else ""}")
  }

  found
}

pub fn text(plan: Config, saved: Saved, now: Moment) -> Text {
  var lines: List<Text> = ["Journeys"]
  for journey in plan.journeys {
    if saved.histories.get(journey.name) is some(history) {
      lines += journey_lines(plan, journey, history, now)
    } else {
      lines.push("  {journey.name}: not walked yet")
    }

    if saved.pause(journey) is some(uncleaned) {
      lines.push("    PAUSED, with {uncleaned.with_noun("user", "users")} not cleaned up")
    }
  }

  lines.push("Users")
  for user in listed_users(plan, saved) {
    lines.push("  {user}: {user_line(plan, saved.pool.account(user))}")
  }

  if saved.outage.next_trial(plan.back_off) is some(due) {
    lines.push("Backing off; the next trial is due at {time.format_ms(due)}")
  }

  lines.push(health(plan, saved, now).summary)
  lines.map(line => "{printf.replace_control_chars(line)}\n").join("")
}

fn journey_lines(plan: Config, journey: Journey, history: History, now: Moment) -> List<Text> {
  latest = history.latest
  warning = if is_overdue(plan, journey, latest, now) { ", and the next is OVERDUE" } else { "" }
  totals = [
    "{history.passes} passed",
    history.site_failures.with_noun("site failure", "site failures"),
    history.spoiled_users.with_noun("spoiled user", "spoiled users"),
    "{history.without_user} without a user",
  ]
  var lines: List<Text> = [
    "  {journey.name}: {latest.describe()}",
    "    last result at {time.format_ms(latest.at)}{warning}",
    "    so far: {totals.join(", ")}",
  ]
  if history.latest_site_failure is some(failure) and not latest.outcome.blames_site() {
    standing = if history.unresolved_failure() is none { "earlier" } else { "unresolved" }
    lines.push("    {standing}, at {time.format_ms(failure.at)}: {failure.describe()}")
  }

  lines
}

fn user_line(plan: Config, account: Account) -> Text {
  var facts = troubles(plan, account)
  if account.holder is some(journey) { facts.push("in use by {journey}") }
  if facts.is_empty() { facts.push("ready") }
  if account.failed_sign_ins > 0 {
    facts.push("{account.failed_sign_ins} of {plan.lockout_count - 1} sign-in attempts used")
  }

  facts.join("; ")
}
