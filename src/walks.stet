// One journey with one user, from signing in to giving the user back.
import tasks
import ./accounts { Debt }
import ./breaks { Break, break_in }
import ./config { Config }
import ./ledger { Ledger, Loan }
import ./scripts { Cleanup, Journey, Step }
import ./sessions { Session }
import ./signing_in { Applicant, Passwords }
import ./sites { Site }
import ./templates { Values }

pub type Patrol {
  pub readonly plan: Config,
  pub readonly site: Site,
  passwords: Passwords,
  pub readonly book: Ledger,
}
  claim @book.lockout_count == @plan.lockout_count
  claim @book.failure_lifetime == @plan.failure_lifetime()

pub fn Patrol.new(
  take plan: Config,
  take site: Site,
  take passwords: Passwords,
  take book: Ledger,
) -> Patrol {
  proved require book.lockout_count == plan.lockout_count
  proved require book.failure_lifetime == plan.failure_lifetime()

  Patrol { plan, site, passwords, book }
}

// Returns the first step that broke. It only fails if the ledger does, and then keeps the loan open
// for the next patrol to recover.
pub fn Patrol.walk(self, journey: Journey, take loan: Loan) -> Break? {
  claim if succeeds { last Patrol.follow returned broke and result == broke }

  // The user isn't given back until the walk is over and the site has settled.
  claim before Ledger.give_back(_, returned_loan) {
    returned_loan.user == old loan.user
      and Patrol.follow returned _
      and after Patrol.follow returned _ { Session.settle returned _ }
  }

  claim if succeeds { Ledger.give_back returned _ }

  @in_session(journey.name, loan, (session, held) => @follow(edit session, journey, held))
}

spec fn is_same_change(debt: Debt, other: Debt) -> Bool {
  debt.journey == other.journey and identical(debt.remembered, other.remembered)
}

// Tries a cleanup again, in a new session. Returns whether it was confirmed.
pub fn Patrol.retry_cleanup(self, take loan: Loan, debt: Debt) -> Bool {
  // It's the saved change that's undone, or kept for another try.
  claim before Patrol.clean_up(_, _, _, undone, held) {
    held.user == old loan.user and identical(undone, debt)
  }

  claim before Ledger.owe(_, held, kept) {
    held.user == old loan.user
      and is_same_change(kept, debt)
      and kept.has_undo_passed == (debt.has_undo_passed or undo returned none)
  }

  @in_session(debt.journey, loan, (session, held) => {
    cleanup = @plan.cleanup_for(held.user, debt) else {
      @book.owe(held, Debt { ..debt, problem: "patrol.json no longer has a cleanup that fits" })
      return false
    }

    @sign_in(edit session, held, is_retry: true) catch Break(refusal) {
      @book.owe(held, Debt { ..debt, problem: "{refusal}" })
      return false
    }

    is_confirmed = @clean_up(edit session, cleanup, debt, held).is_confirmed

    // The journeys report on signing out, so a failure here needs no report of its own.
    _ = break_in(() => session.run_all(@plan.sign_out, :sign_out))
    is_confirmed
  })
}

// Does some work as the user, and gives the user back. A stop signal waits for this, since cutting
// it short would waste a sign-in attempt or leave a change behind.
fn Patrol.in_session<R: Owned, E>(
  self,
  journey: Str,
  take loan: Loan,
  work: fn(edit Session, Loan) -> R fails E,
) -> R {
  user = @plan.user(loan.user) else panic("only the config's users are lent")
  var session = Session(@site, journey, user.own_values())
  answer = tasks.uncanceled(forever, () => work(edit session, loan))

  // A request that arrived late would otherwise land in the user's next journey.
  session.settle()
  @book.give_back(loan)
  answer
}

fn Patrol.follow(self, edit session: Session, journey: Journey, loan: Loan) -> Break? {
  // Whether the journey passes, breaks or times out, its change is cleaned up with no deadline.
  claim if succeeds { Ledger.owe never returned _ or Patrol.clean_up returned _ }
  claim before Patrol.clean_up(_, cleaner, cleanup, debt, held) {
    cleaner.deadline is none
      and held.user == loan.user
      and identical(journey.cleanup, cleanup)
      and any Ledger.owe(_, _, owed) returned _ { identical(owed, debt) }
  }

  // A break in signing in or in the journey is reported, whatever breaks after it.
  claim if succeeds {
    every Patrol.sign_in failed problem { problem is Break(broke) and result == broke }
  }

  claim if succeeds {
    every Patrol.take_steps failed problem { problem is Break(broke) and result == broke }
  }

  // A walk only passes if the user signed in, took the journey's steps and was left clean.
  claim if succeeds and result is none {
    Patrol.sign_in returned _
      and Patrol.take_steps returned _
      and every Patrol.clean_up returned cleaning { cleaning.is_confirmed }
  }

  session.deadline = Clock.monotonic() + journey.timeout.length
  @sign_in(edit session, loan) catch Break(refusal) { return refusal }

  var debt: Debt? = none
  in_journey = break_in(() => @take_steps(edit session, journey, loan, edit debt))

  // However the journey ended, what follows gets all the time that it needs.
  session.deadline = none
  in_cleanup = if debt is some(owed) {
    @clean_up(edit session, cleanup_of(journey), owed, loan).broke
  } else {
    none
  }

  in_sign_out = break_in(() => session.run_all(@plan.sign_out, :sign_out))
  in_journey else in_cleanup else in_sign_out
}

fn cleanup_of(journey: Journey) -> read Cleanup {
  journey.cleanup else panic("a journey that changes something has a cleanup")
}

fn Patrol.sign_in(self, edit session: Session, loan: Loan, is_retry: Bool = false) {
  // The attempt is counted for the user on loan, against the operator's lockout count.
  claim before Applicant.sign_in(counted, _, _, _) {
    counted.loan.user == loan.user
      and counted.book.lockout_count == @plan.lockout_count
      and counted.back_off == @plan.back_off
  }

  claim Ledger.owe never called

  // It fails with the step that broke, marked as sign_in's.
  claim if succeeds { Applicant.sign_in returned _ }
  claim if fails Break(marked) {
    any Applicant.sign_in failed problem {
      problem is Break(broke) and marked == Break { ..broke, is_in_sign_in: true }
    }
  }

  // A user is a witness just if it's turned away here.
  claim if fails Break(broke) and broke.is_spoiled {
    any Ledger.add_witness(_, _, refusal) returned _ { refusal == broke }
  }

  claim before Ledger.add_witness(book, held, refusal) {
    book == @book and held.user == loan.user and refusal.is_spoiled and Applicant.sign_in failed _
  }

  applicant = Applicant { loan, passwords: @passwords, book: @book, back_off: @plan.back_off }
  applicant.sign_in(edit session, @plan.sign_in, is_retry) catch Break(broke) {
    marked = Break { ..broke, is_in_sign_in: true }

    // This is saved during the loan, so a journey that's waiting for the user will see it.
    if marked.is_spoiled { @book.add_witness(loan, marked) }
    fail marked
  }
}

// Sets `debt` once something may have been changed.
fn Patrol.take_steps(self, edit session: Session, journey: Journey, loan: Loan, edit debt: Debt?) {
  proved require debt is none

  // Nothing is changed until the ledger has what's needed to undo it.
  claim before Session.run(_, step, _) { not step.makes_change() or Ledger.owe returned _ }
  claim before Ledger.owe(book, held, owed) {
    book == @book
      and held.user == loan.user
      and owed.journey == journey.name
      and last remember returned values
      and identical(owed.remembered, values)
      and not owed.has_undo_passed
      and every Session.run(_, step, _) returned _ { not step.makes_change() }
  }

  // However this ends, the caller has the debt that the ledger has.
  claim every Ledger.owe(_, _, owed) returned _ { identical(debt, owed) }
  claim (debt is not none) == (Ledger.owe returned _)

  // The steps run in order, and end at the first that breaks.
  claim every Session.run failed broke { fails Break(first) and first == broke }
  claim before Session.run(_, step, _) {
    identical(journey.steps.get(Session.run.calls.size), step) and Session.run never failed
  }

  claim if succeeds {
    Session.run.calls.size == journey.steps.size and Session.run never failed
  }

  for step in journey.steps {
    invariant debt is not none
      or every Session.run(_, done, _) returned _ { not done.makes_change() }

    if step.makes_change() and debt is none {
      session.check_ready(step)
      owed = Debt { journey: journey.name, remembered: remember(journey, session.values) }
      @book.owe(loan, owed)
      debt = owed
    }

    session.run(step, :journey)
  }
}

fn remember(journey: Journey, values: Values) -> Values {
  Map.of(cleanup_of(journey).remember, name => {
    value = values.get(name) else panic("what's remembered is captured before the first change")
    (copy name, copy value)
  })
}

data Cleaning { is_confirmed: Bool, broke: Break? }

// The debt stays in the ledger unless `confirm` passes.
fn Patrol.clean_up(
  self,
  edit session: Session,
  cleanup: Cleanup,
  debt: Debt,
  loan: Loan,
) -> Cleaning {
  claim before Ledger.confirm_cleanup(_, cleaned) {
    cleaned.user == loan.user
      and last Session.run_all(_, steps, stage) returned _
      and identical(steps, cleanup.confirm)
      and stage is :confirm
  }

  // A failed cleanup keeps what the next one needs.
  claim before Ledger.owe(_, held, kept) { held.user == loan.user and is_same_change(kept, debt) }

  // Undoing starts from the values as they were before the change.
  claim before undo(undoer, steps) {
    identical(steps, cleanup.undo)
      and every name, value in debt.remembered { undoer.values.get(name) == value }
  }

  // The steps that confirm come after the undoing, in this session or an earlier one, and after any
  // of it that may still be on its way.
  claim before Session.run_all(reader, _, _) {
    (undo returned _ or debt.has_undo_passed) and not reader.is_unsettled
  }

  // An undo that has passed is only sent again if the site has just failed to confirm it.
  claim before undo(_, _) { not debt.has_undo_passed or Session.run_all failed _ }

  // The ledger says that it has passed just if it has, and says so before `confirm` starts.
  claim before Ledger.owe(_, _, kept) {
    kept.has_undo_passed == (debt.has_undo_passed or undo returned none)
  }

  claim before Session.run_all(_, _, _) {
    debt.has_undo_passed or undo never returned none or Ledger.owe returned _
  }

  claim if succeeds { result.is_confirmed == (Ledger.confirm_cleanup returned _) }
  claim if succeeds { result.is_confirmed or result.broke is not none }

  for name, value in debt.remembered { session.values[name] = value }
  if debt.has_undo_passed {
    start = session.bookmark()
    if @confirm(edit session, cleanup, loan) is none {
      return Cleaning { is_confirmed: true, broke: none }
    }

    session.go_back(start)
  }

  in_undo = undo(edit session, cleanup.undo)

  // This is saved at once, since the patrol may be killed while it confirms.
  owed = Debt { ..debt, has_undo_passed: debt.has_undo_passed or in_undo is none }
  if owed.has_undo_passed != debt.has_undo_passed { @book.owe(loan, owed) }

  in_confirm = @confirm(edit session, cleanup, loan)
    else return Cleaning { is_confirmed: true, broke: in_undo }
  broke = in_undo else in_confirm
  @book.owe(loan, Debt { ..owed, problem: "{broke}" })
  Cleaning { is_confirmed: false, broke }
}

// Takes the debt off the ledger if the site shows that the user is clean. Otherwise it returns the
// step that broke.
fn Patrol.confirm(self, edit session: Session, cleanup: Cleanup, loan: Loan) -> Break? {
  session.settle()
  session.run_all(cleanup.confirm, :confirm) catch broke { return broke }
  @book.confirm_cleanup(loan)
  none
}

// Goes on past a step that breaks, which may be for a change that was never made, and only skips
// the steps that need its values. Returns the first that broke.
fn undo(edit session: Session, steps: [Step]) -> Break? {
  var first_break: Break? = none, missing = Set<Text>()
  for step in steps {
    if (step.body_names() + step.other_names()).any(name => missing.has(name)) {
      missing.extend(step.capture.keys())
      continue
    }

    // A change that timed out could otherwise arrive after its undo.
    session.settle()
    if break_in(() => session.run(step, :undo)) is some(broke) {
      first_break = first_break else broke
      missing.extend(step.capture.keys())
    } else {
      missing.retain(name => not step.capture.has(name))
    }
  }

  first_break
}
