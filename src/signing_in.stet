// The only module that can read a password, so every sign-in goes through its count.
import io
import settings
import ./breaks { Break, break_in }
import ./http_outcomes { was_blip }
import ./ledger { Ledger, Loan, Try }
import ./outages { BackOff }
import ./scripts { SignIn, Step }
import ./sessions { Session }
import ./templates { Value }

pub type Passwords { by_user: Map<Text, Text> }

pub fn Passwords.load(file: Path) -> Passwords {
  Passwords { by_user: settings.json_file<Map<Text, Text>>(file) }
}

pub fn Passwords.has(self, user: Str) -> Bool { @by_user.has(user) }

// The user who is signing in, and where its attempts are counted.
pub data Applicant {
  loan: read Loan,
  passwords: read Passwords,
  book: read Ledger,
  back_off: BackOff?,
}

// Fails with a Break unless the site shows that the user is signed in. With `is_retry`, a refusal
// uses an attempt even if it comes before the password, or the retries would have no end.
pub fn Applicant.sign_in(self, edit session: Session, script: SignIn, is_retry: Bool) {
  // A step that breaks ends the attempt, and is what it fails with, unless the miss can't be saved.
  claim Ledger.begin_sign_in failed _
    or Ledger.record_miss failed _
    or every Session.run failed broke { fails Break(first) and first == broke }

  claim every Applicant.run_counted failed problem {
    if problem is Break(broke) { fails Break(first) and first == broke }
  }

  // Each attempt that was counted is saved as a miss, but for the one that signs in.
  claim if fails Break(_) { Ledger.record_miss.calls.size == attempts() }
  claim if succeeds { Ledger.record_miss.calls.size == attempts() - 1 }
  claim before Ledger.record_miss(_, missed) { missed.user == @loan.user }

  // After a miss, nothing is sent until another attempt has been counted.
  claim before Session.run_once(_, _, _, _) {
    Ledger.record_miss never called or attempts() == Ledger.record_miss.calls.size + 1
  }

  // Each time that the password is sent, another attempt has been saved as a failure.
  claim before send_password(_, _, _, sender) {
    send_password.calls.size < attempts()
      and last Ledger.begin_sign_in(_, counted) returned true
      and counted.user == sender
  }

  claim before send_password(_, step, _, _) { identical(step, script.submit) }

  // What's on the disk by then has this attempt, and is still short of the lockout count.
  claim before send_password(_, _, _, sender) {
    failures = ledger.as_saved(sender).failed_sign_ins
    last Ledger.save(target, _) returned _
      and target == @book
      and failures == ledger.as_read(sender).failed_sign_ins + 1
      and failures < @book.lockout_count
  }

  // The count is only cleared once the password's step and all that follow it have passed.
  claim before Ledger.confirm_sign_in(_, cleared) {
    last send_password(_, _, _, sender) returned _
      and sender == cleared.user
      and last Applicant.run_after(_, _, steps) returned _
      and identical(steps, script.after)
  }

  claim if succeeds { Ledger.confirm_sign_in returned _ }

  session.run_all(script.before, :sign_in) catch broke {
    if is_retry and broke.is_spoiled and @book.begin_sign_in(@loan, :first_try) {
      @book.record_miss(@loan)
    }

    fail broke
  }

  session.check_ready(script.submit)

  // A user is only lent with an attempt left, so one without means that someone edited the file.
  if not @book.begin_sign_in(@loan, :first_try) { fail io.error(@book.file(), :changed) }
  @run_counted(edit session, script.submit, :submit)
  @run_after(edit session, script.after)
  @book.confirm_sign_in(@loan)
}

spec fn attempts() -> Int {
  Ledger.begin_sign_in.calls.count(call => call.result == true)
}

// Runs the steps that follow the password, in the attempt that sent it.
fn Applicant.run_after(self, edit session: Session, steps: [Step]) {
  // The steps run in order, and end at the first that breaks.
  claim Ledger.record_miss failed _
    or every Session.run failed broke { fails Break(first) and first == broke }
  claim every Applicant.run_counted failed problem {
    if problem is Break(broke) { fails Break(first) and first == broke }
  }

  claim if succeeds {
    Applicant.run_counted.calls.size + Session.run.calls.size == steps.size
      and Applicant.run_counted never failed
      and Session.run never failed
  }

  claim before Applicant.run_counted(_, _, step, _) {
    identical(steps.get(Applicant.run_counted.calls.size + Session.run.calls.size), step)
  }

  claim before Session.run(_, step, _) {
    identical(steps.get(Applicant.run_counted.calls.size + Session.run.calls.size), step)
      and not step.is_write()
  }

  for step in steps {
    // A write may hold a second secret, such as a PIN, whose refusals the site counts too.
    if step.is_write() {
      @run_counted(edit session, step, :later_write)
    } else {
      session.run(step, :sign_in) catch broke {
        @book.record_miss(@loan)
        fail broke
      }
    }
  }
}

// The steps that the site may count as a failed sign-in.
type Counted = submit | later_write

// Runs such a step, in an attempt that has begun. Each try that breaks is a miss, and a further one
// needs an attempt of its own.
fn Applicant.run_counted(self, edit session: Session, step: Step, kind: Counted) {
  claim Session.run_once.calls.size <= step.max_tries(:sign_in, (old session).site.tries)

  // A further try follows a blip, overtakes no write, and has been counted.
  claim before Session.run_once(sender, sent, _, _) {
    identical(sent, step)
      and (Session.run_once never called
        or (was_blip()
          and last Session.prepare_retry returned true
          and not sender.is_unsettled
          and last Ledger.begin_sign_in(_, _, which) returned true
          and which == Try.further_try(@back_off)))
  }

  // It ends as its last try did.
  claim if succeeds { last Session.run_once returned _ }
  claim if fails Break(broke) {
    Session.run_once never returned _
      and last Session.prepare_retry(_, _, latest) returned _
      and latest == broke
  }

  claim before Session.prepare_retry(_, _, broke) { Session.run_once failed broke }

  // A refusal that arrived after the next try's success would be on the site's count but not ours.
  var retries = session.retries_for(step, :sign_in, must_settle: true)
  loop {
    invariant Session.run_once never called
      or (was_blip()
        and last Session.prepare_retry returned true
        and not session.is_unsettled
        and last Ledger.begin_sign_in(_, _, which) returned true
        and which == Try.further_try(@back_off))

    broke = break_in(() => match kind {
      :submit => send_password(edit session, step, @passwords, @loan.user)
      :later_write => session.run_once(step)
    }) else return

    @book.record_miss(@loan)
    if not session.prepare_retry(edit retries, broke) { fail broke }
    if not @book.begin_sign_in(@loan, :further_try(@back_off)) { fail broke }
    session.announce_retry(step)
  }
}

fn send_password(edit session: Session, submit: Step, passwords: Passwords, user: Str) {
  // The step gets this user's password, and nobody else's.
  claim Session.run_once.calls.size <= 1
  claim before Session.run_once(_, step, secrets, _) {
    identical(step, submit) and every _, secret in secrets {
      secret is :text(sent) and passwords.by_user.get(user) == sent
    }
  }

  claim if succeeds { Session.run_once returned _ }

  password = passwords.by_user.get(user) else panic("the patrol only starts with every password")
  session.run_once(submit, secrets: Map.of_pairs([("password", Value.text(password))]))
}
