// patrol COMMAND FOLDER
//
// Walks scripted journeys through a site with a pool of test users. FOLDER holds the operator's
// patrol.json and passwords.json, and the patrol keeps what it knows in FOLDER/state.
import cli
import client
import io
import json
import semaphore
import settings
import sockets
import system
import web
import ./accounts { Account }
import ./blame
import ./config { Config }
import ./ledger { Ledger, Saved }
import ./mistakes
import ./outages { Outage }
import ./pool { Pool }
import ./recovery
import ./report
import ./results { History }
import ./rounds
import ./sessions { Session }
import ./signing_in { Applicant, Passwords }
import ./sites { Site }
import ./timetable
import ./waiting
import ./walks { Patrol }

// These rules are about the whole program, so a command that's added later has to keep them too.

// The ledger has one way to the disk, and a password has one way to the site.
claim never uses files except [files.read, Ledger.save, io.lock, io.make_private_folders]
claim never uses signing_in.send_password except [Applicant.sign_in]
claim never uses Applicant.sign_in except [Patrol.sign_in]

// Every request is a session's, and so goes to its site, directly and by the system's own roots.
claim never uses network except [Session.send, client.new_pool]
claim never uses web.Client.send except [Session.send]

// Every request is one of a step's tries, which are limited in just two places.
claim never uses Session.send except [Session.run_once]
claim never uses Session.run_once except [Session.run, Applicant.run_counted]

// No save forgets a failed sign-in, unless that user has signed in or the operator says so. One
// that has expired is left out as the ledger is read.
claim before Ledger.save(_, now) inside Ledger.change_now {
  last Ledger.read returned was
    and (Account.confirm_sign_in called or Account.restore called or every user: Text {
      now.pool.account(user).failed_sign_ins >= was.pool.account(user).failed_sign_ins
    })
}

claim never uses Account.confirm_sign_in except [Ledger.confirm_sign_in]
claim never uses Ledger.confirm_sign_in except [Applicant.sign_in]
claim never uses Account.restore except [Ledger.restore]
claim never uses Ledger.restore except [restore]
claim never uses Account.expire except [Ledger.read]

// A miss is only dated once its sign-in has ended, or as a patrol starts.
claim never uses Account.date_miss except [Ledger.record_miss, Ledger.take_over]
claim never uses Ledger.record_miss except [Applicant.sign_in]
claim never uses Ledger.take_over except [recovery.recover]

// No save changes the misses or the wait, except for a miss, a sign-in, a restore or a new patrol.
claim before Ledger.save(_, now) inside Ledger.change_now {
  last Ledger.read returned was
    and (Outage.miss called
      or Outage.succeed called
      or Outage.forget called
      or Outage.take_over called
      or (now.outage.wait == was.outage.wait and now.outage.has_miss == was.outage.has_miss))
}

claim never uses Outage.miss except [Ledger.record_miss, Outage.take_over]
claim never uses Outage.succeed except [Ledger.confirm_sign_in]
claim never uses Outage.forget except [Ledger.restore]
claim never uses Outage.take_over except [Ledger.take_over, Ledger.survey]

// No save forgets a change, unless it was seen to be undone or the operator says so.
claim before Ledger.save(_, now) inside Ledger.change_now {
  last Ledger.read returned was
    and (Account.confirm_cleanup called or every user: Text {
      was.pool.account(user).debt is none or now.pool.account(user).debt is not none
    })
}

claim never uses Account.confirm_cleanup except [Ledger.confirm_cleanup, Ledger.restore]
claim never uses Ledger.confirm_cleanup except [Patrol.clean_up]

// No save takes a user from its journey, unless that has given it back or was killed.
claim before Ledger.save(_, now) inside Ledger.change_now {
  last Ledger.read returned was
    and (Account.give_back called or every user: Text {
      was.pool.account(user).holder is none
        or now.pool.account(user).holder == was.pool.account(user).holder
    })
}

claim never uses Account.give_back except [Ledger.give_back, Pool.end_loans]
claim never uses Pool.end_loans except [Ledger.end_abandoned_loans, Ledger.survey]
claim never uses Ledger.end_abandoned_loans except [recovery.recover]

// No save sets a user aside or takes one back, except for a refusal or at the operator's word.
claim before Ledger.save(_, now) inside Ledger.change_now {
  last Ledger.read returned was
    and (Account.set_aside called or Account.restore called or every user: Text {
      now.pool.account(user).spoiled == was.pool.account(user).spoiled
    })
}

claim never uses Account.set_aside except [Ledger.set_aside]
claim never uses Ledger.set_aside except [blame.record]
claim never uses blame.record except [blame.walk_round]

// No save changes a history, except to add the result of a round.
claim before Ledger.save(_, now) inside Ledger.change_now {
  last Ledger.read returned was and (History.add called or identical(now.histories, was.histories))
}

claim never uses History.add except [Ledger.record]
claim never uses Ledger.record except [blame.record]

// No save changes the witnesses, unless a user was turned away in signing in, or has signed in.
claim before Ledger.save(_, now) inside Ledger.change_now {
  last Ledger.read returned was
    and (Account.confirm_sign_in called
      or Saved.add_witness called
      or now.witnesses == was.witnesses)
}

claim never uses Saved.add_witness except [Ledger.add_witness]
claim never uses Ledger.add_witness except [Patrol.sign_in]

// Walks scripted journeys through a site with a pool of test users.
type Command =
  | check(folder: cli.File)  // look for mistakes in patrol.json and passwords.json
  | run(folder: cli.File)  // walk the journeys on their timetable, until stopped
  | once(folder: cli.File)  // walk each journey once, and then report
  | report(folder: cli.File)  // say how the site and the test users are
  | restore(folder: cli.File, users: Users, Restore)  // take back users that you've mended

type Users = List<Text> where it.size > 0

data Restore is cli.Cli {
  cleaned: Bool,  // you've also undone the changes that the patrol couldn't
}

Command is cli.Cli

// The operator has to mend these before the command can start.
data Refusal { reasons: List<Text> }

fn refusal(reason: Str) -> Refusal { Refusal { reasons: [reason] } }

fn Command.folder(self) -> Path {
  match self {
    :check(folder) | :run(folder) | :once(folder) | :report(folder) | :restore(folder, _, _) =>
      folder.path()
  }
}

fn load_config() -> Config {
  plan =
    settings.load(() => settings.read_json<Config>("{cli.given<Command>().folder()}/patrol.json"))
  reasons = mistakes.find(plan)
  if not reasons.is_empty() { fail Refusal { reasons } }
  plan
}

fn load_site(plan: Config) -> Site {
  invalid = refusal("site has to be an address with no path, such as https://bank.example")
  address = settings.parse_url(plan.site) else fail invalid
  if Str(address).trim_suffix("/").count("/") > 2 or Str(address).contains("?") { fail invalid }

  site = Site {
    address: web.origin_site(address) catch _ { fail invalid },
    request_timeout: plan.request_timeout.length,
    settle: plan.settle.length,
    tries: plan.tries,
  }

  if site.is_exposed() and not plan.allow_http {
    fail refusal(
      `site would be sent passwords unencrypted, so use https, or set "allow_http": true`
    )
  }

  site
}

fn open_ledger(folder: Path, plan: Config) -> Ledger {
  Ledger("{folder}/state", plan.lockout_count, plan.failure_lifetime())
}

fn load_patrol(folder: Path) -> Patrol {
  plan = load_config()
  passwords = Passwords.load("{folder}/passwords.json")
  for user in plan.users {
    if not passwords.has(user.name) { fail refusal("passwords.json has none for {user.name}") }
  }

  Patrol(plan, load_site(plan), passwords, open_ledger(folder, plan))
}

fn check(patrol: Patrol) -> u8 {
  journeys = patrol.plan.journeys.size.with_noun("journey", "journeys")
  users = patrol.plan.users.size.with_noun("user", "users")
  Console.print("{journeys} and {users}, with no mistakes")
  0
}

// A stop signal cancels the work, and the walks that have begun still finish and clean up.
fn on_duty<E>(patrol: Patrol, work: fn(Patrol) fails E) {
  _lock = patrol.book.lock_for_patrol() catch io.Error { reason: :busy, .. } {
    fail refusal("another patrol is using this folder")
  }

  reasons = mistakes.find_respelled(patrol.plan, patrol.book.read().pool)
  if not reasons.is_empty() { fail Refusal { reasons } }

  (_, received) = sockets.until_signal([:int, :term, :hup], forever, () => work(patrol))
  if received is some(signal) { Signals.exit_with_signal(signal) }
}

fn print_report(plan: Config, book: Ledger) -> u8 {
  // The exit code is the verdict on the ledger as it was just read.
  claim if succeeds {
    last Ledger.survey returned saved
      and last Clock.now returned now
      and result == match report.health(plan, saved, now) {
        :well => 0
        :site_failing => 1
        :needs_attention => 4
      }
  }

  saved = book.survey()
  now = Clock.now()
  io.write_stdout(report.text(plan, saved, now))
  report.health(plan, saved, now).exit_code
}

fn restore(folder: Path, users: [Text], are_cleaned: Bool) -> u8 {
  plan = load_config()
  book = open_ledger(folder, plan)
  known = book.read().pool
  for user in users {
    if plan.user(user) is none and not known.accounts.has(user) {
      fail refusal("no user is named {user}")
    }
  }

  book.restore(users, are_cleaned) catch ledger.OnLoan(loan) {
    fail refusal(
      "{loan.user} is in use by {loan.journey}, so try again once a patrol has given it back"
    )
  }

  Console.print("restored {users.size.with_noun("user", "users")}")
  0
}

fn run(command: Command) -> u8 {
  match command {
    :check(folder) => check(load_patrol(folder.path()))
    :run(folder) => {
      on_duty(load_patrol(folder.path()), patrol => rounds.keep_walking(patrol))
      0
    }
    :once(folder) => {
      patrol = load_patrol(folder.path())
      on_duty(patrol, same => rounds.walk_each(same))
      print_report(patrol.plan, patrol.book)
    }
    :report(folder) => {
      plan = load_config()
      print_report(plan, open_ledger(folder.path(), plan))
    }
    :restore(folder, users, options) => restore(folder.path(), users, options.cleaned)
  }
}

fn run_with_providers(command: Command) -> u8 {
  // The HTTP client would log each failed call, which the results already show.
  with Http = client.new_pool(quiet: true),
      ledger.LockQueue = semaphore.Semaphore.new(1),
      waiting.Line = waiting.LineState.new(),
      timetable.Timetable = timetable.TimetableState.new() {
    run(command)
  }
}

fn main() -> u8 {
  command = cli.read<Command>("patrol") catch e { return cli.report(e) }
  run_with_providers(command) catch failure {
    match failure {
      Refusal(refused) => {
        for reason in refused.reasons { _ = io.report(2, "patrol: {system.unquoted_line(reason)}") }
        2
      }
      cli.Error(e) => cli.report(e)
      settings.Invalid(invalid) => io.report(2, "patrol: {invalid}")
      io.Error(e) => io.report(3, "patrol: {e}")
      json.Error(e) => io.report(3, "patrol: state/ledger.json is damaged: {e}")
    }
  }
}
