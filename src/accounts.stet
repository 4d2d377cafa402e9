// What the patrol knows of one test user, and the only ways in which that can change.
import json { Json }
import ./templates { Values }

// A change that may have been made, and hasn't been seen to be undone.
pub data Debt {
  journey: Text,
  remembered: Values,
  problem: Text? = none,          // why the latest cleanup failed
  has_undo_passed: Bool = false,  // every step of it, in one session
}

pub type Account {
  // The sign-ins that have begun since the last one that was seen to succeed.
  pub readonly failed_sign_ins: Size = 0,
  pub readonly holder: Text? = none,  // the journey that has the user
  pub readonly debt: Debt? = none,
  pub readonly spoiled: Text? = none,  // what the site said is wrong with the user
  pub readonly lent_at: Moment = Moment.epoch(),
  pub readonly missed_at: Moment? = none,  // when the latest of those sign-ins ended, if it's known
}
  // Nothing else makes the patrol forget a failed sign-in, a change or a journey's hold.
  claim every method except [confirm_sign_in, restore, expire] {
    @failed_sign_ins >= old @failed_sign_ins
  }
  claim every method except [date_miss] { @missed_at is none or @missed_at == old @missed_at }
  claim every method except [confirm_cleanup] {
    if old @debt is not none { @debt is not none }
  }
  claim every method except [give_back] {
    if old @holder is not none { @holder == old @holder }
  }

pub Account is Json

pub fn Account.new() -> Account { Account {} }

pub fn Account.has_attempt_left(self, lockout_count: Int) -> Bool {
  @failed_sign_ins + 1 < lockout_count
}

pub fn Account.can_sign_in(self, lockout_count: Int) -> Bool {
  claim result == (@spoiled is none and @failed_sign_ins + 1 < lockout_count)

  @spoiled is none and @has_attempt_left(lockout_count)
}

pub fn Account.is_ready(self, lockout_count: Int) -> Bool {
  claim result
    == (@holder is none
      and @debt is none
      and @spoiled is none
      and @failed_sign_ins + 1 < lockout_count)

  @holder is none and @debt is none and @can_sign_in(lockout_count)
}

pub fn Account.lend(edit self, journey: Str, now: Moment) {
  proved require @holder is none and @debt is none

  @holder = journey
  @lent_at = now
}

// Lends the user to the journey that left a change behind, and returns that change.
pub fn Account.lend_for_cleanup(edit self, lockout_count: Int) -> Debt? {
  claim (result is not none)
    == (old @holder is none and old @debt is not none and (old self).can_sign_in(lockout_count))
  claim if result is some(debt) { @holder == debt.journey and identical(result, @debt) }

  if @holder is not none or not @can_sign_in(lockout_count) { return none }
  debt = try @debt
  @holder = debt.journey
  debt
}

pub fn Account.end_rest(edit self, now: Moment) { @lent_at = now }

pub fn Account.give_back(edit self) { @holder = none }

// Counts a sign-in as failed before it's sent, so that it stays counted whatever happens next.
// Returns false if the sign-in mustn't be sent.
pub fn Account.begin_sign_in(edit self, lockout_count: Int) -> Bool {
  claim result == (old @failed_sign_ins + 1 < lockout_count)
  claim @failed_sign_ins == old @failed_sign_ins + if result { 1 } else { 0 }
  claim if result { @missed_at is none }

  if not @has_attempt_left(lockout_count) { return false }
  @failed_sign_ins += 1
  @missed_at = none
  true
}

pub fn Account.confirm_sign_in(edit self) {
  @failed_sign_ins = 0
  @missed_at = none
}

// No sign-in is under way, so one whose end isn't known has ended by now.
pub fn Account.date_miss(edit self, now: Moment) {
  if @failed_sign_ins > 0 and @missed_at is none { @missed_at = now }
}

// When the count returns to 0, if that's known. It lasts for `lifetime` after the latest miss.
pub fn Account.expiry(self, lifetime: Duration?) -> Moment? { (try @missed_at) + (try lifetime) }

// Whether this is `earlier`, but with no count just if that has lasted its lifetime.
pub spec fn Account.is_aged_from(self, earlier: Account, lifetime: Duration?, now: Moment) -> Bool {
  if earlier.missed_at is some(ended) and lifetime is some(length) and ended + length <= now {
    identical(self, Account { ..earlier, failed_sign_ins: 0, missed_at: none })
  } else {
    identical(self, earlier)
  }
}

pub fn Account.expire(edit self, lifetime: Duration?, now: Moment) {
  claim @is_aged_from(old self, lifetime, now)

  if @expiry(lifetime) is some(due) and due <= now {
    @failed_sign_ins = 0
    @missed_at = none
  }
}

pub fn Account.owe(edit self, take debt: Debt) {
  claim identical(@debt, old debt)

  @debt = debt
}

pub fn Account.confirm_cleanup(edit self) { @debt = none }

pub fn Account.set_aside(edit self, reason: Str) { @spoiled = reason }

// The operator has mended the user, and cleared the site's count of its failed sign-ins.
pub fn Account.restore(edit self) {
  @failed_sign_ins = 0
  @missed_at = none
  @spoiled = none
}

// What can become of a sign-in. The patrol can't tell the last three apart.
pub type Fate = accepted | refused | lost | accepted_in_silence | refused_in_silence

pub data Attempt {
  fate: Fate,
  gap: Span,     // since the one before
  length: Span,  // until it's seen to end, or after a kill, until the next patrol starts
  lag: Span,     // until the site acts on it
}

pub type Span = Duration where it >= 0s

// This is only here for its claim. It plays any sign-ins against a site that counts refusals in a
// row, and returns whether the site ever locks the user out. The site acts on each up to `settle`
// after its end, and may forget as `expire_after` says. The claims on `sign_in`, on the ledger and
// in main.stet say that the real patrol only takes these steps.
pub fn is_ever_locked_out(
  attempts: [Attempt],
  lockout_count: Int,
  expire_after: Span?,
  settle: Span,
) -> Bool {
  claim not result

  lifetime = expire_after.map(length => length + settle)
  var account = Account.new(), now = Moment.epoch(), refusals = 0, forgets_at: Moment? = none
  for attempt in attempts {
    invariant refusals <= account.failed_sign_ins or (forgets_at is some(due) and due <= now)
    invariant if refusals > 0 and expire_after is some(length) {
      forgets_at is some(due) and due <= now + settle + length
    }

    invariant if refusals > 0 and account.expiry(lifetime) is some(expiry) {
      forgets_at is some(due) and due <= expiry
    }

    now += attempt.gap
    account.expire(lifetime, now)
    if not account.begin_sign_in(lockout_count) { continue }

    ended = now + attempt.length
    acted_at = min(now + attempt.lag, ended + settle)
    if forgets_at is some(due) and due <= acted_at { refusals = 0 }
    match attempt.fate {
      :accepted | :accepted_in_silence => refusals = 0
      :refused | :refused_in_silence => {
        refusals += 1
        forgets_at = expire_after.map(length => acted_at + length)
      }
      :lost => {}
    }

    if refusals >= lockout_count { return true }
    now = ended
    if attempt.fate is :accepted { account.confirm_sign_in() } else { account.date_miss(now) }
  }

  false
}
