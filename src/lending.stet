// Lends users to journeys and to retried cleanups, and takes them back. It's a part of ledger.stet,
// since a loan is chosen and saved in one change, and no other module may make one.
part of ledger

// The right to act as a user. It can't be copied, and only the pool's lending makes one.
pub unique type Loan { pub readonly user: Text }

// Why a journey wants a user, and which of the ready ones is best for that.
pub table Purpose | preference: Preference {
  first_walk      | :longest_rested
  second_opinion  | :most_trusted
}

// Why a journey may not take a user now.
pub table Skip | reason: Str {
  paused       | "paused"
  backing_off  | "backing off"
}

// Whether so many users had the journey's change in the latest read.
spec fn was_at_limit(journey: Journey) -> Bool {
  last Ledger.read returned was
    and journey.cleanup?.max_uncleaned is some(limit)
    and was.pool.accounts.count((_, account) => account.debt?.journey == journey.name) >= limit
}

// Whether the wait was over with no trial under way, and the user is saved as making one.
spec fn has_begun_trial(user: Str, back_off: BackOff?) -> Bool {
  last Ledger.read returned was
    and last Clock.now returned now
    and back_off is some(setting)
    and was.outage.wait is some(wait)
    and wait.end(setting) <= now
    and was.outage.trial is none
    and last Ledger.save(_, saved) returned _
    and saved.outage.trial == user
}

// Waits in line for one of the candidates. Returns none if the task is canceled, or if none of them
// is ready and none is out on loan. Fails with a Skip if the journey may not take one.
pub fn Ledger.borrow(
  self,
  plan: Config,
  journey: Journey,
  candidates: [Text],
  purpose: Purpose,
) -> Loan? {
  claim if succeeds and result is some(loan) { candidates.has(loan.user) }

  // The loan is of the user that the pool chose, who was ready and is saved as the journey's.
  claim if succeeds and result is some(loan) {
    last Pool.lend returned chosen
      and chosen == loan.user
      and as_read(loan.user).is_ready(@lockout_count)
      and has_saved_only(self, loan.user)
      and as_saved(loan.user).holder == journey.name
  }

  // A user that the pool has chosen is never left without its loan.
  claim if succeeds and result is none {
    Pool.lend never returned some(_) and Ledger.save never called
  }

  // A paused journey gets no user, and while backing off only a trial does, for a first opinion.
  claim if succeeds and result is some(loan) {
    not was_at_limit(journey)
      and (not was_backing_off(plan.back_off)
        or (has_begun_trial(loan.user, plan.back_off) and purpose is not :second_opinion))
  }

  // Nothing else is skipped.
  claim if fails Skip(skip) {
    match skip {
      :paused => was_at_limit(journey)
      :backing_off => was_backing_off(plan.back_off) and not was_at_limit(journey)
    }
  }

  var place: Place? = none
  while not tasks.is_canceled() {
    match @ask(plan, journey, candidates, purpose) {
      :lent(user) => return Loan { user }
      :none_fit => return none
      :not_yet(delay) => {
        if place is none { place = Line.join(journey.name, candidates) }
        waiting.wait_out(delay)
      }
    }
  }

  // Who is blamed for a refusal depends on whether its second opinion is skipped, even in a stop.
  if purpose is :second_opinion {
    @read().check_may_borrow(plan, journey, purpose, Clock.now())
  }

  none
}

type Answer = lent(user: Text) | none_fit | not_yet(Delay)

// Asks once, without waiting. Only a loan is saved.
fn Ledger.ask(
  self,
  plan: Config,
  journey: Journey,
  candidates: [Text],
  purpose: Purpose,
) -> Answer {
  @change_if(
    answer => answer is :lent(_),
    saved => {
      now = Clock.now()
      saved.check_may_borrow(plan, journey, purpose, now)
      answer = if saved.outage.is_backing_off(plan.back_off) {
        saved.lend_for_trial(journey.name, candidates, @lockout_count, now)
      } else {
        saved.lend_in_line(journey.name, candidates, @lockout_count, now, purpose.preference)
      }

      if answer is :lent(user) {
        saved.walking.add(user)
        prove not saved.outage.is_backing_off(plan.back_off) or saved.outage.trial == user
      }

      answer
    },
  )
}

// Fails with a Skip if the journey is paused, or if the patrol is backing off and this isn't to be
// the trial.
fn Saved.check_may_borrow(self, plan: Config, journey: Journey, purpose: Purpose, now: Moment) {
  if @is_at_limit(journey) { fail Skip.paused }
  if not @outage.is_backing_off(plan.back_off) { return }
  is_trial = purpose is :first_walk and trials.choose_journey(self, plan, now) == journey.name
  if not is_trial { fail Skip.backing_off }
}

// A trial doesn't stand in line, or wait for a user who is on loan.
fn Saved.lend_for_trial(
  edit self,
  journey: Str,
  candidates: [Text],
  lockout_count: Int,
  now: Moment,
) -> Answer {
  user = @pool.lend(candidates, journey, lockout_count, now, trials.preference)
    else fail Skip.backing_off
  @outage.begin_trial(user)
  :lent(user)
}

fn Saved.lend_in_line(
  edit self,
  journey: Str,
  candidates: [Text],
  lockout_count: Int,
  now: Moment,
  preference: Preference,
) -> Answer {
  ready = @pool.ready(candidates, lockout_count)
  if Line.first_ahead(journey, ready) is some(earlier) { return :not_yet(:behind(earlier)) }
  if @pool.lend(candidates, journey, lockout_count, now, preference) is some(user) {
    return :lent(user)
  }

  is_any_on_loan = candidates.any(user => @pool.account(user).holder is not none)
  if is_any_on_loan { :not_yet(:on_loan) } else { :none_fit }
}

// Whether the journey may not take another user. A journey only asks between its walks, when this
// agrees with `pause`. It counts every change, so that the limit doesn't rest on `walking`.
fn Saved.is_at_limit(self, journey: Journey) -> Bool {
  journey.max_uncleaned() is some(limit) and @pool.changed_by(journey.name).size >= limit
}

// If the journey is paused, returns how many users have its change. This is for those who may look
// in the middle of its walk, as the report does, so it leaves out the change that's under way.
pub fn Saved.pause(self, journey: Journey) -> Int? {
  limit = try journey.max_uncleaned()
  uncleaned = @pool.changed_by(journey.name).count(user => not @walking.has(user))
  if uncleaned >= limit { uncleaned } else { none }
}

// Returns none unless the user has a change left behind, is free and may sign in. Fails with a
// Skip while backing off, unless this can be the trial.
pub fn Ledger.borrow_for_cleanup(self, plan: Config, user: Str) -> (Loan, Debt)? {
  claim if succeeds {
    was = as_read(user)
    has_saved_only(self, user)
      and (result is not none)
        == (was.holder is none and was.debt is not none and was.can_sign_in(@lockout_count))
      and if result is some((loan, debt)) {
        loan.user == user and identical(was.debt, debt) and as_saved(user).holder == debt.journey
      }
  }

  claim if succeeds and result is not none {
    not was_backing_off(plan.back_off) or has_begun_trial(user, plan.back_off)
  }

  claim if fails Skip(_) { was_backing_off(plan.back_off) }

  debt = try @change(saved => {
    now = Clock.now()
    is_trial = saved.outage.is_backing_off(plan.back_off)
    if is_trial and not trials.is_left_to_cleanups(saved, plan, now) { fail Skip.backing_off }

    owed = saved.pool.edit_account(user, account => account.lend_for_cleanup(@lockout_count))
    if is_trial and owed is not none {
      saved.outage.begin_trial(user)

      // Or one user whose password is wrong could make every trial.
      saved.pool.edit_account(user, account => account.end_rest(now))
    }

    owed
  })

  (Loan { user }, debt)
}

pub fn Ledger.give_back(self, take loan: Loan) {
  claim if succeeds {
    has_saved_only(self, old loan.user) and as_saved(old loan.user).holder is none
  }

  @change(saved => {
    saved.pool.edit_account(loan.user, account => account.give_back())
    saved.walking.swap_remove(loan.user)
    saved.outage.release(loan.user)
  })

  waiting.wake_for_returned_user()
}

// Ends the loans of a patrol that was killed. Their debts and failed sign-ins stay.
pub fn Ledger.end_abandoned_loans(self) { @change(saved => saved.pool.end_loans()) }
