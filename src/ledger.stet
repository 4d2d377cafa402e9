// The patrol's memory, in ledger.json. Each change is on the disk before its call returns, and
// nothing is kept beside it, so a crash loses nothing and other commands can run at the same time.
import io
import json { Json }
import semaphore
import tasks
import ./accounts { Account, Debt }
import ./breaks { Break }
import ./config { Config }
import ./outages { BackOff, Outage }
import ./pool { Pool, Preference }
import ./results { History, Result, Witness }
import ./scripts { Journey }
import ./trials
import ./waiting { Delay, Line, Place }

part lending

pub data Saved {
  pool: Pool = Pool.new(),
  histories: Map<Text, History> = Map(),
  witnesses: List<Witness> = [],  // since anyone last signed in
  walking: Set<Text> = Set(),     // the users whose walks are under way
  outage: Outage = Outage.new(),
}

pub Saved is Json { is_saved = true }

fn Saved.add_witness(edit self, take witness: Witness) { _ = @witnesses.push_unique(witness) }

// Whatever the last patrol had under way is over.
fn Saved.take_over(edit self, now: Moment) {
  @walking.clear()
  @pool.date_misses(now)
  @outage.take_over(now)
}

pub type Ledger {
  folder: Path,
  pub readonly lockout_count: Int,
  pub readonly failure_lifetime: Duration?,
}

// The file's lock serves its waiters in any order, so this process's tasks queue here first.
pub shared port LockQueue = semaphore.Semaphore

pub fn Ledger.new(folder: Path, lockout_count: Int, failure_lifetime: Duration? = none) -> Ledger {
  Ledger { folder, lockout_count, failure_lifetime }
}

pub fn Ledger.file(self) -> Path { "{@folder}/ledger.json" }

fn Ledger.patrol_lock_file(self) -> Path { "{@folder}/patrol.lock" }

// Keeps a second patrol out, which would take the first one's loans for abandoned. It waits a
// little, since a report may have the lock for the time of one read.
pub fn Ledger.lock_for_patrol(self) -> io.Lock {
  io.make_private_folders(@folder)
  io.lock(@patrol_lock_file(), 2s)
}

// Leaves out the counts that have expired, so that no reader has to allow for them.
pub fn Ledger.read(self) -> Saved {
  claim if succeeds {
    last Ledger.load(source) returned stored
      and source == self
      and last Clock.now returned now
      and identical(result, Saved { ..stored, pool: result.pool })
      and every user: Text {
        result.pool.account(user).is_aged_from(stored.pool.account(user), @failure_lifetime, now)
      }
  }

  var saved = @load()
  saved.pool.expire(@failure_lifetime, Clock.now())
  saved
}

// A damaged ledger is a failure, since starting afresh would forget the failed sign-ins.
fn Ledger.load(self) -> Saved {
  claim if succeeds {
    any io.read(path, _) returned contents {
      path == @file() and json.means_as_saved(json.unmarked(contents), result)
    } or io.read failed io.Error { reason: :missing, .. }
  }

  contents = tasks.uncanceled(
    forever,
    () => io.read(@file()),
  ) catch io.Error { reason: :missing, .. } {
    return Saved {}
  }

  json.decode_saved<Saved>(contents)
}

// Reads the ledger, without the loans of a patrol that's no longer running, whose unfinished
// sign-ins are misses.
pub fn Ledger.survey(self) -> Saved {
  claim Ledger.save never called

  // A user is only shown on loan if a patrol has the lock, and nothing else is left out.
  claim if succeeds {
    last Ledger.read returned was
      and identical(result.histories, was.histories)
      and every user: Text {
        shown = result.pool.account(user)
        known = was.pool.account(user)
        shown.failed_sign_ins == known.failed_sign_ins
          and shown.spoiled == known.spoiled
          and identical(shown.debt, known.debt)
          and shown.holder
            == if io.lock failed io.Error { reason: :busy, .. } { known.holder } else { none }
      }
  }

  saved = @read()
  if not saved.pool.has_loans() { return saved }
  _lock = io.lock(@patrol_lock_file(), 0s, shared: true) catch io.Error { reason: :busy, .. } {
    return saved
  }

  // The patrol may have finished its walks since the first read.
  var left = @read()
  left.walking.clear()
  left.outage.take_over(Clock.now())
  left.pool.end_loans()
  left
}

fn Ledger.save(self, saved: Saved) {
  claim before io.save_private(path, contents) { path == @file() and json.spells(contents, saved) }
  claim if succeeds { io.save_private returned _ }

  io.save_private(@file(), json.encode(saved))
}

// Saves nothing if `apply` fails.
fn Ledger.change<R: Owned, E>(self, apply: fn(edit Saved) -> R fails E) -> R {
  @change_if(_ => true, apply)
}

// Only saves if `is_change` says so of what `apply` returned. A stop signal doesn't interrupt this,
// so its caller always learns what was saved.
fn Ledger.change_if<R: Owned, E>(
  self,
  is_change: fn(R) -> Bool,
  apply: fn(edit Saved) -> R fails E,
) -> R {
  tasks.uncanceled(forever, () => {
    semaphore.with_permit(
      LockQueue,
      () => @change_now(is_change, apply),
    ) catch tasks.CancelReason(_) {
      panic("nothing cancels this wait")
    }
  })
}

fn Ledger.change_now<R: Owned, E>(
  self,
  is_change: fn(R) -> Bool,
  apply: fn(edit Saved) -> R fails E,
) -> R {
  // Another command's save between this read and this save would be lost.
  claim before Ledger.read(_) {
    any io.lock(_, _, is_shared) returned _ { not is_shared }
  }

  _lock = io.lock("{@folder}/ledger.lock")
  var saved = @read()
  answer = apply(edit saved)
  if is_change(answer) { @save(saved) }
  answer
}

fn Ledger.change_account<R: Owned, E>(self, user: Str, apply: fn(edit Account) -> R fails E) -> R {
  @change(saved => saved.pool.edit_account(user, apply))
}

// Whether there was one save, of what was last read, with no history or other account changed.
pub spec fn has_saved_only(book: Ledger, user: Str) -> Bool {
  Ledger.save.calls.size == 1
    and last Ledger.read(source) returned was
    and last Ledger.save(target, now) returned _
    and source == book
    and target == book
    and identical(now.histories, was.histories)
    and every other: Text {
      other == user or identical(now.pool.account(other), was.pool.account(other))
    }
}

// The user's account in the latest read and in the latest save, or a new one if there was none.
pub spec fn as_read(user: Str) -> Account {
  if last Ledger.read returned was { was.pool.account(user) } else { Account.new() }
}

pub spec fn as_saved(user: Str) -> Account {
  if last Ledger.save(_, now) returned _ { now.pool.account(user) } else { Account.new() }
}

spec fn was_backing_off(back_off: BackOff?) -> Bool {
  back_off is not none and last Ledger.read returned was and was.outage.wait is not none
}

// A patrol calls this as it starts. The loans of one that was killed last a while longer.
pub fn Ledger.take_over(self) {
  claim if succeeds { Outage.take_over returned _ and Ledger.save returned _ }

  @change(saved => saved.take_over(Clock.now()))
}

// A walk that has a user makes its first try whatever the outage, but no further one while the
// patrol is backing off.
pub type Try = first_try | further_try(back_off: BackOff?)

// Returns true once the attempt is on the disk as a failure. Returns false if the user has none
// left, or if this try may not be made.
pub fn Ledger.begin_sign_in(self, loan: Loan, which: Try) -> Bool {
  claim if succeeds { io.save_private returned _ }
  claim if succeeds and result { Account.begin_sign_in returned true }
  claim if succeeds {
    failures = as_read(loan.user).failed_sign_ins
    is_held_back = which is :further_try(back_off) and was_backing_off(back_off)
    has_saved_only(self, loan.user)
      and result == (failures + 1 < @lockout_count and not is_held_back)
      and as_saved(loan.user).failed_sign_ins == failures + if result { 1 } else { 0 }
  }

  // If the patrol is killed now, the next will know that the attempt was under way.
  claim if succeeds and result {
    as_saved(loan.user).missed_at is none
      and last Ledger.save(_, now) returned _
      and now.outage.signing_in.has(loan.user)
  }

  @change(saved => {
    if which is :further_try(back_off) and saved.outage.is_backing_off(back_off) { return false }
    is_counted =
      saved.pool.edit_account(loan.user, account => account.begin_sign_in(@lockout_count))
    if is_counted { saved.outage.begin_attempt(loan.user) }
    is_counted
  })
}

pub fn Ledger.confirm_sign_in(self, loan: Loan) {
  claim if succeeds {
    has_saved_only(self, loan.user) and as_saved(loan.user).failed_sign_ins == 0
  }

  // The site lets users in, so the refusals and misses before now no longer speak against it.
  claim before Ledger.save(_, now) { now.witnesses.is_empty() }
  claim before Ledger.save(_, now) { now.outage.wait is none and not now.outage.has_miss }

  @change(saved => {
    saved.pool.edit_account(loan.user, account => account.confirm_sign_in())
    saved.witnesses.clear()
    saved.outage.succeed(loan.user)
  })
}

// Ends a sign-in that was counted, and didn't succeed.
pub fn Ledger.record_miss(self, loan: Loan) {
  claim if succeeds { has_saved_only(self, loan.user) }
  claim if succeeds {
    last Clock.now returned now
      and last Outage.miss(_, user, at) returned _
      and user == loan.user
      and at == now
  }

  @change(saved => {
    now = Clock.now()
    saved.pool.edit_account(loan.user, account => account.date_miss(now))
    saved.outage.miss(loan.user, now)
  })
}

pub fn Ledger.add_witness(self, loan: Loan, refusal: Break) {
  claim if succeeds { Ledger.save returned _ }
  claim before Ledger.save(book, now) {
    book == self and last Ledger.read returned was and every witness: Witness {
      now.witnesses.has(witness)
        == (was.witnesses.has(witness)
          or (witness.user == loan.user and witness.refusal == refusal))
    }
  }

  @change(saved => saved.add_witness(Witness { user: loan.user, refusal }))
}

pub fn Ledger.owe(self, loan: Loan, debt: Debt) {
  claim if succeeds {
    has_saved_only(self, loan.user) and identical(as_saved(loan.user).debt, debt)
  }

  @change_account(loan.user, account => account.owe(debt))
}

pub fn Ledger.confirm_cleanup(self, loan: Loan) {
  claim if succeeds {
    has_saved_only(self, loan.user) and as_saved(loan.user).debt is none
  }

  @change_account(loan.user, account => account.confirm_cleanup())
}

pub fn Ledger.set_aside(self, user: Str, reason: Str) {
  claim if succeeds {
    has_saved_only(self, user) and as_saved(user).spoiled == reason
  }

  @change_account(user, account => account.set_aside(reason))
}

pub fn Ledger.record(self, journey: Str, newest: Result) {
  claim if succeeds { Ledger.save returned _ and Ledger.save.calls.size == 1 }

  // The result goes to its own journey's history, and nothing else changes.
  claim before Ledger.save(book, now) {
    book == self
      and last Ledger.read returned was
      and now.histories.get(journey) is some(history)
      and history.follows(was.histories.get(journey) else History { latest: newest }, newest)
      and identical(now.pool, was.pool)
      and every other: Text {
        other == journey or now.histories.get(other) == was.histories.get(other)
      }
  }

  @change(saved => saved.histories.get_or_insert(journey, History { latest: newest }).add(newest))
}

pub data OnLoan { user: Text, journey: Text }

// Takes the operator's word that the users are mended. Changes none of them if any is on loan,
// since a sign-in that's under way has to stay counted.
pub fn Ledger.restore(self, users: [Text], are_cleaned: Bool) {
  claim if succeeds { Ledger.save returned _ }
  claim before Ledger.save(_, now) { now.outage.wait is none and not now.outage.has_miss }
  claim before Ledger.save(_, now) {
    last Ledger.read returned was and identical(now.histories, was.histories) and every user: Text {
      before_restore = was.pool.account(user)
      after_restore = now.pool.account(user)
      if users.has(user) {
        before_restore.holder is none
          and after_restore.failed_sign_ins == 0
          and after_restore.spoiled is none
          and identical(after_restore.debt, if are_cleaned { none } else { before_restore.debt })
      } else {
        identical(after_restore, before_restore)
      }
    }
  }

  io.make_private_folders(@folder)
  @change(saved => {
    for user in users {
      saved.pool.edit_account(user, account => {
        if account.holder is some(journey) { fail OnLoan { user, journey } }
        account.restore()
        if are_cleaned { account.confirm_cleanup() }
      })
    }

    saved.outage.forget()
  })
}
