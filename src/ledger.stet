// The patrol's memory, in ledger.json. Each change is on the disk before its call returns, and
// nothing is kept beside it, so a crash loses nothing and other commands can run at the same time.
import io
import json { Json }
import semaphore
import tasks
import ./accounts { Account, Debt }
import ./config { Config }
import ./outages { BackOff, Outage }
import ./pool { Pool, Preference }
import ./results { History, Result, Witness }
import ./scripts { Journey }
import ./sessions { Break }
import ./trials
import ./waiting { Place, Waiting }

pub data Saved {
  pool: Pool = Pool.new(),
  histories: Map<Text, History> = Map(),
  witnesses: List<Witness> = [],  // since anyone last signed in
  walking: Set<Text> = Set(),     // the users whose walks are under way
  outage: Outage = Outage.new(),
}

pub Saved is Json { is_saved = true }

fn Saved.add_witness(edit self, take witness: Witness) { _ = @witnesses.push_unique(witness) }

// If the journey is paused, returns how many users have its change.
pub fn Saved.pause(self, journey: Journey) -> Int? {
  limit = try journey.max_uncleaned()
  uncleaned = @pool.changed_by(journey.name).count(user => not @walking.has(user))
  if uncleaned >= limit { uncleaned } else { none }
}

// Whatever the last patrol had under way is over.
fn Saved.take_over(edit self, now: Moment) {
  @walking.clear()
  @pool.date_misses(now)
  @outage.take_over(now)
}

pub type Ledger {
  folder: Path,
  pub readonly lockout_count: Int,
  pub readonly failure_lifetime: Duration?,
}

// The right to act as a user. It can't be copied, and only the pool's lending makes one.
pub unique type Loan { pub readonly user: Text }

// The file's lock serves its waiters in any order, so this process's tasks queue here first.
pub shared port Turns = semaphore.Semaphore

const user_returned = tasks.Notify.new()

pub fn Ledger.new(folder: Path, lockout_count: Int, failure_lifetime: Duration? = none) -> Ledger {
  Ledger { folder, lockout_count, failure_lifetime }
}

pub fn Ledger.file(self) -> Path { "{@folder}/ledger.json" }

fn Ledger.patrol_lock_file(self) -> Path { "{@folder}/patrol.lock" }

// Keeps a second patrol out, which would take the first one's loans for abandoned. It waits a
// little, since a report may have the lock for the time of one read.
pub fn Ledger.lock_for_patrol(self) -> io.Lock {
  io.make_private_folders(@folder)
  io.lock(@patrol_lock_file(), 2s)
}

// Leaves out the counts that have expired, so that no reader has to allow for them.
pub fn Ledger.read(self) -> Saved {
  claim if succeeds {
    last Ledger.load(source) returned stored
      and source == self
      and last Clock.now returned now
      and identical(result, Saved { ..stored, pool: result.pool })
      and every user: Text {
        result.pool.account(user).is_aged_from(stored.pool.account(user), @failure_lifetime, now)
      }
  }

  var saved = @load()
  saved.pool.expire(@failure_lifetime, Clock.now())
  saved
}

// A damaged ledger is a failure, since starting afresh would forget the failed sign-ins.
fn Ledger.load(self) -> Saved {
  claim if succeeds {
    any io.read(path, _) returned contents {
      path == @file() and json.means_as_saved(json.unmarked(contents), result)
    } or io.read failed io.Error { reason: :missing, .. }
  }

  contents = tasks.uncanceled(
    forever,
    () => io.read(@file()),
  ) catch io.Error { reason: :missing, .. } {
    return Saved {}
  }

  json.decode_saved<Saved>(contents)
}

// Reads the ledger, without the loans of a patrol that's no longer running, whose unfinished
// sign-ins are misses.
pub fn Ledger.survey(self) -> Saved {
  claim Ledger.save never called

  // A user is only shown on loan if a patrol has the lock, and nothing else is left out.
  claim if succeeds {
    last Ledger.read returned was
      and identical(result.histories, was.histories)
      and every user: Text {
        shown = result.pool.account(user)
        known = was.pool.account(user)
        shown.failed_sign_ins == known.failed_sign_ins
          and shown.spoiled == known.spoiled
          and identical(shown.debt, known.debt)
          and shown.holder
            == if io.lock failed io.Error { reason: :busy, .. } { known.holder } else { none }
      }
  }

  saved = @read()
  if not saved.pool.has_loans() { return saved }
  _lock = io.lock(@patrol_lock_file(), 0s, shared: true) catch io.Error { reason: :busy, .. } {
    return saved
  }

  // The patrol may have finished its walks since the first read.
  var left = @read()
  left.walking.clear()
  left.outage.take_over(Clock.now())
  left.pool.end_loans()
  left
}

fn Ledger.save(self, saved: Saved) {
  claim before io.save_private(path, contents) { path == @file() and json.spells(contents, saved) }
  claim if succeeds { io.save_private returned _ }

  io.save_private(@file(), json.encode(saved))
}

// A stop signal doesn't interrupt this, so its caller always learns what was saved.
fn Ledger.change<R: Owned, E>(self, apply: fn(edit Saved) -> R fails E) -> R {
  tasks.uncanceled(forever, () => {
    semaphore.with_permit(Turns, () => @change_now(apply)) catch tasks.CancelReason(_) {
      panic("nothing cancels this wait")
    }
  })
}

// Saves nothing if `apply` fails.
fn Ledger.change_now<R: Owned, E>(self, apply: fn(edit Saved) -> R fails E) -> R {
  // Another command's save between this read and this save would be lost.
  claim before Ledger.read(_) {
    any io.lock(_, _, is_shared) returned _ { not is_shared }
  }

  _lock = io.lock("{@folder}/ledger.lock")
  var saved = @read()
  answer = apply(edit saved)
  @save(saved)
  answer
}

fn Ledger.change_account<R: Owned, E>(self, user: Str, apply: fn(edit Account) -> R fails E) -> R {
  @change(saved => saved.pool.edit_account(user, apply))
}

// Whether there was one save, of what was last read, with no history or other account changed.
pub spec fn has_saved_only(book: Ledger, user: Str) -> Bool {
  Ledger.save.calls.size == 1
    and last Ledger.read(source) returned was
    and last Ledger.save(target, now) returned _
    and source == book
    and target == book
    and identical(now.histories, was.histories)
    and every other: Text {
      other == user or identical(now.pool.account(other), was.pool.account(other))
    }
}

// The user's account in the latest read and in the latest save, or a new one if there was none.
pub spec fn as_read(user: Str) -> Account {
  if last Ledger.read returned was { was.pool.account(user) } else { Account.new() }
}

pub spec fn as_saved(user: Str) -> Account {
  if last Ledger.save(_, now) returned _ { now.pool.account(user) } else { Account.new() }
}

// Whether so many users had the journey's change in the latest read.
spec fn was_at_limit(journey: Journey) -> Bool {
  last Ledger.read returned was
    and journey.cleanup?.max_uncleaned is some(limit)
    and was.pool.accounts.count((_, account) => account.debt?.journey == journey.name) >= limit
}

spec fn was_backing_off(back_off: BackOff?) -> Bool {
  back_off is not none and last Ledger.read returned was and was.outage.wait is not none
}

// Whether the wait was over with no trial under way, and the user is saved as making one.
spec fn has_begun_trial(user: Str, back_off: BackOff?) -> Bool {
  last Ledger.read returned was
    and last Clock.now returned now
    and back_off is some(setting)
    and was.outage.wait is some(wait)
    and wait.end(setting) <= now
    and was.outage.trial is none
    and last Ledger.save(_, saved) returned _
    and saved.outage.trial == user
}

// Why a journey has no user yet.
type Shortage = none_fit | stopped | on_loan | behind(journey: Text)

// Why a journey may not take a user now.
pub table Skip | reason: Str {
  paused       | "paused"
  backing_off  | "backing off"
}

// Waits in line for one of the candidates. Returns none if the task is canceled, or if none of them
// is ready and none is out on loan. Fails with a Skip if the journey may not take one.
pub fn Ledger.borrow(
  self,
  plan: Config,
  journey: Journey,
  candidates: [Text],
  preference: Preference,
) -> Loan? {
  claim if succeeds and result is some(loan) { candidates.has(loan.user) }

  // The loan is of the user that the pool chose, who was ready and is saved as the journey's.
  claim if succeeds and result is some(loan) {
    last Pool.lend returned chosen
      and chosen == loan.user
      and as_read(loan.user).is_ready(@lockout_count)
      and has_saved_only(self, loan.user)
      and as_saved(loan.user).holder == journey.name
  }

  // A user that the pool has chosen is never left without its loan.
  claim if succeeds and result is none {
    Pool.lend never returned some(_) and Ledger.save never called
  }

  // A paused journey gets no user, and while backing off only a trial does, for a first opinion.
  claim if succeeds and result is some(loan) {
    not was_at_limit(journey)
      and (not was_backing_off(plan.back_off)
        or (has_begun_trial(loan.user, plan.back_off) and preference is not :most_trusted))
  }

  // Nothing else is skipped.
  claim if fails Skip(skip) {
    match skip {
      :paused => was_at_limit(journey)
      :backing_off => was_backing_off(plan.back_off) and not was_at_limit(journey)
    }
  }

  var place: Place? = none
  is_second_opinion = preference is :most_trusted
  loop {
    // Who is blamed for a refusal depends on whether its second opinion is skipped, even in a stop.
    is_stopped = tasks.is_canceled()
    if is_stopped and not is_second_opinion { return none }

    user = @change(saved => {
      if journey.max_uncleaned() is some(limit)
          and saved.pool.changed_by(journey.name).size >= limit {
        fail Skip.paused
      }

      now = Clock.now()
      is_trial = saved.outage.is_backing_off(plan.back_off)
      if is_trial
          and (is_second_opinion or trials.choose_journey(saved, plan, now) != journey.name) {
        fail Skip.backing_off
      }

      if is_stopped { fail Shortage.stopped }
      ready = saved.pool.ready(candidates, @lockout_count)
      if not is_trial and Waiting.first_ahead(journey.name, ready) is some(earlier) {
        fail Shortage.behind(earlier)
      }

      order = if is_trial { trials.preference } else { preference }
      chosen = saved.pool.lend(candidates, journey.name, @lockout_count, now, order) else {
        if is_trial { fail Skip.backing_off }
        is_any_on_loan = candidates.any(name => saved.pool.account(name).holder is not none)
        fail if is_any_on_loan { Shortage.on_loan } else { Shortage.none_fit }
      }

      if is_trial { saved.outage.begin_trial(chosen) }
      saved.walking.add(chosen)
      prove not is_trial or saved.outage.trial == chosen
      chosen
    }) catch Shortage(shortage) {
      if shortage is :none_fit | :stopped { return none }
      if place is none { place = Waiting.join(journey.name, candidates) }

      // Another process may restore a user, and that wakes nobody.
      if shortage is :behind(earlier) {
        waiting.let_go_first(earlier, patience: 1s)
      } else {
        _ = user_returned.wait(1s)
      }

      continue
    }

    return Loan { user }
  }
}

// Returns none unless the user has a change left behind, is free and may sign in. Fails with a
// Skip while backing off, unless this can be the trial.
pub fn Ledger.borrow_for_cleanup(self, plan: Config, user: Str) -> (Loan, Debt)? {
  claim if succeeds {
    was = as_read(user)
    has_saved_only(self, user)
      and (result is not none)
        == (was.holder is none and was.debt is not none and was.can_sign_in(@lockout_count))
      and if result is some((loan, debt)) {
        loan.user == user and identical(was.debt, debt) and as_saved(user).holder == debt.journey
      }
  }

  claim if succeeds and result is not none {
    not was_backing_off(plan.back_off) or has_begun_trial(user, plan.back_off)
  }

  claim if fails Skip(_) { was_backing_off(plan.back_off) }

  debt = try @change(saved => {
    now = Clock.now()
    is_trial = saved.outage.is_backing_off(plan.back_off)
    if is_trial and not trials.is_left_to_cleanups(saved, plan, now) { fail Skip.backing_off }

    owed = saved.pool.edit_account(user, account => account.lend_for_cleanup(@lockout_count))
    if is_trial and owed is not none {
      saved.outage.begin_trial(user)

      // Or one user whose password is wrong could make every trial.
      saved.pool.edit_account(user, account => account.end_rest(now))
    }

    owed
  })

  (Loan { user }, debt)
}

// A patrol calls this as it starts. The loans of one that was killed last a while longer.
pub fn Ledger.take_over(self) {
  claim if succeeds { Outage.take_over returned _ and Ledger.save returned _ }

  @change(saved => saved.take_over(Clock.now()))
}

// Ends the loans of a patrol that was killed. Their debts and failed sign-ins stay.
pub fn Ledger.end_abandoned_loans(self) { @change(saved => saved.pool.end_loans()) }

pub fn Ledger.give_back(self, take loan: Loan) {
  claim if succeeds {
    has_saved_only(self, old loan.user) and as_saved(old loan.user).holder is none
  }

  @change(saved => {
    saved.pool.edit_account(loan.user, account => account.give_back())
    saved.walking.swap_remove(loan.user)
    saved.outage.release(loan.user)
  })

  user_returned.wake_all()
}

// Returns true once the attempt is on the disk as a failure, or false if the user has none left.
// A further try passes `back_off`, and then also gets false while the patrol is backing off.
pub fn Ledger.begin_sign_in(self, loan: Loan, back_off: BackOff? = none) -> Bool {
  claim if succeeds { io.save_private returned _ }
  claim if succeeds and result { Account.begin_sign_in returned true }
  claim if succeeds {
    failures = as_read(loan.user).failed_sign_ins
    has_saved_only(self, loan.user)
      and result == (failures + 1 < @lockout_count and not was_backing_off(back_off))
      and as_saved(loan.user).failed_sign_ins == failures + if result { 1 } else { 0 }
  }

  // If the patrol is killed now, the next will know that the attempt was under way.
  claim if succeeds and result {
    as_saved(loan.user).missed_at is none
      and last Ledger.save(_, now) returned _
      and now.outage.signing_in.has(loan.user)
  }

  @change(saved => {
    if saved.outage.is_backing_off(back_off) { return false }
    is_counted =
      saved.pool.edit_account(loan.user, account => account.begin_sign_in(@lockout_count))
    if is_counted { saved.outage.begin_attempt(loan.user) }
    is_counted
  })
}

pub fn Ledger.confirm_sign_in(self, loan: Loan) {
  claim if succeeds {
    has_saved_only(self, loan.user) and as_saved(loan.user).failed_sign_ins == 0
  }

  // The site lets users in, so the refusals and misses before now no longer speak against it.
  claim before Ledger.save(_, now) { now.witnesses.is_empty() }
  claim before Ledger.save(_, now) { now.outage.wait is none and not now.outage.has_miss }

  @change(saved => {
    saved.pool.edit_account(loan.user, account => account.confirm_sign_in())
    saved.witnesses.clear()
    saved.outage.succeed(loan.user)
  })
}

// Ends a sign-in that was counted, and didn't succeed.
pub fn Ledger.record_miss(self, loan: Loan) {
  claim if succeeds { has_saved_only(self, loan.user) }
  claim if succeeds {
    last Clock.now returned now
      and last Outage.miss(_, user, at) returned _
      and user == loan.user
      and at == now
  }

  @change(saved => {
    now = Clock.now()
    saved.pool.edit_account(loan.user, account => account.date_miss(now))
    saved.outage.miss(loan.user, now)
  })
}

pub fn Ledger.add_witness(self, loan: Loan, refusal: Break) {
  claim if succeeds { Ledger.save returned _ }
  claim before Ledger.save(book, now) {
    book == self and last Ledger.read returned was and every witness: Witness {
      now.witnesses.has(witness)
        == (was.witnesses.has(witness)
          or (witness.user == loan.user and witness.refusal == refusal))
    }
  }

  @change(saved => saved.add_witness(Witness { user: loan.user, refusal }))
}

pub fn Ledger.owe(self, loan: Loan, debt: Debt) {
  claim if succeeds {
    has_saved_only(self, loan.user) and identical(as_saved(loan.user).debt, debt)
  }

  @change_account(loan.user, account => account.owe(debt))
}

pub fn Ledger.confirm_cleanup(self, loan: Loan) {
  claim if succeeds {
    has_saved_only(self, loan.user) and as_saved(loan.user).debt is none
  }

  @change_account(loan.user, account => account.confirm_cleanup())
}

pub fn Ledger.set_aside(self, user: Str, reason: Str) {
  claim if succeeds {
    has_saved_only(self, user) and as_saved(user).spoiled == reason
  }

  @change_account(user, account => account.set_aside(reason))
}

pub fn Ledger.record(self, journey: Str, newest: Result) {
  claim if succeeds { Ledger.save returned _ and Ledger.save.calls.size == 1 }

  // The result goes to its own journey's history, and nothing else changes.
  claim before Ledger.save(book, now) {
    book == self
      and last Ledger.read returned was
      and now.histories.get(journey) is some(history)
      and history.follows(was.histories.get(journey) else History { latest: newest }, newest)
      and identical(now.pool, was.pool)
      and every other: Text {
        other == journey or now.histories.get(other) == was.histories.get(other)
      }
  }

  @change(saved => saved.histories.get_or_insert(journey, History { latest: newest }).add(newest))
}

pub data OnLoan { user: Text, journey: Text }

// Takes the operator's word that the users are mended. Changes none of them if any is on loan,
// since a sign-in that's under way has to stay counted.
pub fn Ledger.restore(self, users: [Text], are_cleaned: Bool) {
  claim if succeeds { Ledger.save returned _ }
  claim before Ledger.save(_, now) { now.outage.wait is none and not now.outage.has_miss }
  claim before Ledger.save(_, now) {
    last Ledger.read returned was and identical(now.histories, was.histories) and every user: Text {
      before_restore = was.pool.account(user)
      after_restore = now.pool.account(user)
      if users.has(user) {
        before_restore.holder is none
          and after_restore.failed_sign_ins == 0
          and after_restore.spoiled is none
          and identical(after_restore.debt, if are_cleaned { none } else { before_restore.debt })
      } else {
        identical(after_restore, before_restore)
      }
    }
  }

  io.make_private_folders(@folder)
  @change(saved => {
    for user in users {
      saved.pool.edit_account(user, account => {
        if account.holder is some(journey) { fail OnLoan { user, journey } }
        account.restore()
        if are_cleaned { account.confirm_cleanup() }
      })
    }

    saved.outage.forget()
  })
}
