// Chooses a test user for a journey.
import json { Json }
import ./accounts { Account }

// An account is kept even if its user leaves the config, since it may come back.
pub type Pool { pub readonly accounts: Map<Text, Account> = Map() }

pub Pool is Json

pub fn Pool.new() -> Pool { Pool {} }

pub fn Pool.account(self, user: Str) -> Account {
  claim if @accounts.get(user) is some(known) {
    identical(result, known)
  } else {
    result.failed_sign_ins == 0
      and result.holder is none
      and result.debt is none
      and result.spoiled is none
  }

  @accounts.get(user) else Account.new()
}

pub fn Pool.edit_account<R: Owned, E>(
  edit self,
  user: Str,
  change: fn(edit Account) -> R fails E,
) -> R {
  change(edit @accounts.get_or_insert(user, Account.new()))
}

pub fn Pool.has_loans(self) -> Bool {
  claim result == any _, account in @accounts { account.holder is not none }

  @accounts.any((_, account) => account.holder is not none)
}

// The users who may have the journey's change, whether or not they're in the config.
pub fn Pool.changed_by(self, journey: Str) -> List<Text> {
  claim result.size == @accounts.count((_, account) => account.debt?.journey == journey)

  @accounts.filter_map((user, account) => {
    if account.debt is some(debt) and debt.journey == journey { copy user } else { none }
  })
}

pub fn Pool.end_loans(edit self) {
  claim every user: Text {
    was = (old self).account(user)
    now = @account(user)
    now.holder is none
      and now.failed_sign_ins == was.failed_sign_ins
      and now.spoiled == was.spoiled
      and identical(now.debt, was.debt)
  }

  for _, edit account in @accounts { account.give_back() }
}

pub fn Pool.date_misses(edit self, now: Moment) {
  for _, edit account in @accounts { account.date_miss(now) }
}

pub fn Pool.expire(edit self, lifetime: Duration?, now: Moment) {
  claim every user: Text {
    @account(user).is_aged_from((old self).account(user), lifetime, now)
  }

  for _, edit account in @accounts { account.expire(lifetime, now) }
}

// An order in which to choose users. The most trusted is the one who signed in most lately.
pub type Preference = longest_rested | most_trusted | fewest_failures

pub fn rank(account: Account, preference: Preference) -> (Int, Int) {
  match preference {
    :longest_rested => (0, account.lent_at.ms())
    :most_trusted => (account.failed_sign_ins, -account.lent_at.ms())
    :fewest_failures => (account.failed_sign_ins, account.lent_at.ms())
  }
}

pub fn Pool.ready(self, candidates: [Text], lockout_count: Int) -> List<Text> {
  candidates.filter(user => @account(user).is_ready(lockout_count))
}

// Lends one of the candidates who are ready.
pub fn Pool.lend(
  edit self,
  candidates: [Text],
  journey: Str,
  lockout_count: Int,
  now: Moment,
  preference: Preference = :longest_rested,
) -> Text? {
  claim (result is none)
    == every user in candidates { not (old self).account(user).is_ready(lockout_count) }
  claim if result is some(user) {
    candidates.has(user)
      and (old self).account(user).is_ready(lockout_count)
      and @account(user).holder == journey
  }

  // No journey loses its user to this one.
  claim every other: Text {
    if result != other or (old self).account(other).holder is not none {
      identical(@account(other), (old self).account(other))
    }
  }

  // A loan forgets nothing that's known against the user.
  claim every user: Text {
    was = (old self).account(user)
    @account(user).failed_sign_ins == was.failed_sign_ins and @account(user).spoiled == was.spoiled
  }

  ready = @ready(candidates, lockout_count)
  chosen = copy try ready.min_by(user => rank(@account(user), preference))
  @accounts.get_or_insert(chosen, Account.new()).lend(journey, now)
  chosen
}
