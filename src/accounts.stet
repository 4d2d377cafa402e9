// What the patrol knows of one test user, and the only ways in which that can change.
import json { Json }
import ./templates { Values }

// A change that may have been made, and hasn't been seen to be undone.
pub data Debt {
  journey: Text,
  remembered: Values,
  problem: Text? = none,  // why the latest cleanup failed
}

pub type Account {
  // The sign-ins that have begun since the last one that was seen to succeed.
  pub readonly failed_sign_ins: Size = 0,
  pub readonly holder: Text? = none,  // the journey that has the user
  pub readonly debt: Debt? = none,
  pub readonly spoiled: Text? = none,  // what the site said is wrong with the user
  pub readonly lent_at: Moment = Moment.epoch(),
  pub readonly missed_at: Moment? = none,  // when the latest of those sign-ins ended, if it's known
}
  // Nothing else makes the patrol forget a failed sign-in, a change or a journey's hold.
  claim every method except [confirm_sign_in, restore, expire] {
    @failed_sign_ins >= old @failed_sign_ins
  }
  claim every method except [confirm_cleanup] {
    if old @debt is not none { @debt is not none }
  }
  claim every method except [give_back] {
    if old @holder is not none { @holder == old @holder }
  }

pub Account is Json

pub fn Account.new() -> Account { Account {} }

pub fn Account.has_attempt_left(self, lockout_count: Int) -> Bool {
  @failed_sign_ins + 1 < lockout_count
}

pub fn Account.can_sign_in(self, lockout_count: Int) -> Bool {
  claim result == (@spoiled is none and @failed_sign_ins + 1 < lockout_count)

  @spoiled is none and @has_attempt_left(lockout_count)
}

pub fn Account.is_ready(self, lockout_count: Int) -> Bool {
  claim result
    == (@holder is none
      and @debt is none
      and @spoiled is none
      and @failed_sign_ins + 1 < lockout_count)

  @holder is none and @debt is none and @can_sign_in(lockout_count)
}

pub fn Account.lend(edit self, journey: Str, now: Moment) {
  proved require @holder is none and @debt is none

  @holder = journey
  @lent_at = now
}

// Lends the user to the journey that left a change behind, and returns that change.
pub fn Account.lend_for_cleanup(edit self, lockout_count: Int) -> Debt? {
  claim (result is not none)
    == (old @holder is none and old @debt is not none and (old self).can_sign_in(lockout_count))
  claim if result is some(debt) { @holder == debt.journey and identical(result, @debt) }

  if @holder is not none or not @can_sign_in(lockout_count) { return none }
  debt = try @debt
  @holder = debt.journey
  debt
}

pub fn Account.end_rest(edit self, now: Moment) { @lent_at = now }

pub fn Account.give_back(edit self) { @holder = none }

// Counts a sign-in as failed before it's sent, so that it stays counted whatever happens next.
// Returns false if the sign-in mustn't be sent.
pub fn Account.begin_sign_in(edit self, lockout_count: Int) -> Bool {
  claim result == (old @failed_sign_ins + 1 < lockout_count)
  claim @failed_sign_ins == old @failed_sign_ins + if result { 1 } else { 0 }

  if not @has_attempt_left(lockout_count) { return false }
  @failed_sign_ins += 1
  @missed_at = none
  true
}

pub fn Account.confirm_sign_in(edit self) {
  @failed_sign_ins = 0
  @missed_at = none
}

// No sign-in is under way, so one whose end isn't known has ended by now.
pub fn Account.date_miss(edit self, now: Moment) {
  if @failed_sign_ins > 0 and @missed_at is none { @missed_at = now }
}

// When the count returns to 0, if that's known. It lasts for `lifetime` after the latest miss.
pub fn Account.expiry(self, lifetime: Duration?) -> Moment? { (try @missed_at) + (try lifetime) }

pub fn Account.expire(edit self, lifetime: Duration?, now: Moment) {
  if @expiry(lifetime) is some(due) and due <= now {
    @failed_sign_ins = 0
    @missed_at = none
  }
}

pub fn Account.owe(edit self, take debt: Debt) {
  claim identical(@debt, old debt)

  @debt = debt
}

pub fn Account.confirm_cleanup(edit self) { @debt = none }

pub fn Account.set_aside(edit self, reason: Str) { @spoiled = reason }

// The operator has mended the user, and cleared the site's count of its failed sign-ins.
pub fn Account.restore(edit self) {
  @failed_sign_ins = 0
  @missed_at = none
  @spoiled = none
}

// What can become of a sign-in. The patrol can't tell the last three apart.
pub type Fate = accepted | refused | lost | accepted_in_silence | refused_in_silence

// This is only here for its claim. It plays any sign-ins against a site that counts refusals in a
// row, and returns whether the site ever locks the user out. The claims on `sign_in`, on the ledger
// and in main.stet say that the real patrol only takes these steps.
pub fn is_ever_locked_out(fates: [Fate], lockout_count: Int) -> Bool {
  claim not result

  var account = Account.new(), refusals = 0
  for fate in fates {
    invariant 0 <= refusals <= account.failed_sign_ins

    if not account.begin_sign_in(lockout_count) { continue }

    match fate {
      :accepted | :accepted_in_silence => refusals = 0
      :refused | :refused_in_silence => refusals += 1
      :lost => {}
    }

    if refusals >= lockout_count { return true }
    if fate is :accepted { account.confirm_sign_in() }
  }

  false
}
