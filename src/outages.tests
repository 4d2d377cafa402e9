// These tests run the real main against the fake bank, with `back_off`.
import sim
import server/scenarios {
  Peers, checkpoint, move_clock, power_loss, run_command, start_command, wait, write_file,
}
import ./bank {
  Bank, Trouble, broken_undo, failed, kill, news, once, refusing, report, reports_time, stop,
  with_config, wrong_password,
}
import ./configs {
  crowded, language_only, limited, replace_first, with_back_off, with_barring, with_expiry,
  with_lockout_count,
}

with scenarios, Peers = Bank {}

const skipped = "language: skipped, backing off"

fn missed_as(user: Str) -> Text { failed("send the password", "got status 400", user) }

fn is_trial_due_in(delay: Duration) -> Bool {
  reports_time("\nBacking off; the next trial is due at ", delay)
}

fn is_backing_off() -> Bool { report().contains("Backing off") }

fn miss_twice() {
  Peers.troubles = [refusing]
  for _ in 0..2 { _ = once() }
}

test "after two misses, each trial that misses doubles the wait, until one signs in" {
  with_config(with_back_off(with_lockout_count(language_only(3), 4)), () => {
    miss_twice()
    for (pause, user) in [(5m, "cy"), (10m, "ann"), (15m, "bob"), (15m, "cy")] {
      expect is_trial_due_in(pause)
      wait(pause - 2s)
      since = checkpoint()
      expect once() == [skipped] and since.outgoing_calls("GET").is_empty()
      wait(2s)
      expect once() == [missed_as(user)]
    }

    expect report().contains("so far: 0 passed, 6 site failures, 0 spoiled users, 0 without a user")
    expect report().ends_with("Z\nThe site is failing.\n")

    Peers.troubles = []
    wait(15m)
    expect once() == ["language: passed as ann"] and not is_backing_off()
    miss_twice()
    expect is_trial_due_in(5m)
  })
}

test "a sign-in that works, or a restore, forgets the misses" {
  with_config(with_back_off(with_lockout_count(language_only(3), 9)), () => {
    Peers.troubles = [refusing]
    _ = once()
    Peers.troubles = []
    expect run_command(each("once bank", "restore bank cy")).exit_code == 0

    Peers.troubles = [refusing]
    _ = once()
    expect not is_backing_off()
    _ = once()
    expect is_backing_off()
    expect run_command("restore bank cy").exit_code == 0 and not is_backing_off()
  })
}

test "without the key the patrol doesn't back off, whatever the state holds" {
  with_config(with_back_off(language_only(3)), () => {
    miss_twice()
    write_file("bank/patrol.json", language_only(3))
    expect not is_backing_off() and once() == [missed_as("cy")]
  })
}

test "a trial goes to the user with the fewest failed sign-ins, though another has rested longer" {
  with_config(with_back_off(with_lockout_count(language_only(2), 9)), () => {
    Peers.troubles = [Trouble { ..refusing, call: "POST /login user=ann" }]
    for _ in 0..3 { _ = once() }
    Peers.troubles = [refusing]
    expect once() == [missed_as("bob")]
    wait(5m)
    expect once() == [missed_as("bob")]
  })
}

test "a trial that uses no attempt leaves the next one due, and blames no user" {
  with_config(with_barring(with_back_off(language_only(3))), () => {
    miss_twice()
    wait(4m + 30s)
    Peers.troubles = [Trouble { call: "GET /login", status: each(403, 503) }]
    patrol = start_command("run bank")
    wait(2m + 10s)
    stop(patrol)
    lines = news(patrol.stdout())

    // It makes one as the wait ends, and one in each turn after that.
    expect lines.size == 4 and lines[0] == skipped
    expect lines[1..].all(line => line.starts_with(`language: SITE FAILURE as cy, at "open the`))
  })
}

test "a turn is skipped if a trial is due and no user is ready for it" {
  with_config(with_back_off(language_only(1)), () => {
    miss_twice()
    wait(6m)
    expect once() == [skipped] and is_trial_due_in(-1m)
  })
}

test "no second user is tried while backing off, and nobody is set aside" {
  with_config(with_back_off(language_only(3)), () => {
    Peers.troubles = [refusing]
    _ = once()
    for user in ["bob", "cy"] {
      Peers.customers[user].password = "changed"
      Peers.troubles = []
      expect once() == ["language: SITE FAILURE as {user}, {wrong_password}"]
      wait(5m)
    }

    expect Peers.sign_ins == ["bob", "cy"] and not report().contains("SPOILED")
  })
}

test "a trial that signs in and is then turned away gets its second opinion" {
  with_config(with_back_off(language_only(3)), () => {
    miss_twice()
    wait(5m)
    Peers.troubles = []
    Peers.customers["cy"].language = "cy"
    expect once() == [
      `language: SPOILED USER cy, at "open preferences": already in Welsh`,
      "language: passed as bob",
    ]
  })
}

fn leave_changed(user_count: Int) {
  Peers.troubles = broken_undo()
  for _ in 0..user_count { _ = once() }
}

fn unconfirmed(user: Str) -> Text { "language: cleanup for {user} still not confirmed" }

test "a retried cleanup's miss counts, and it waits while a journey can make the trial" {
  with_config(with_back_off(with_lockout_count(language_only(2), 9)), () => {
    leave_changed(1)
    Peers.troubles = [refusing]
    expect once() == [unconfirmed("ann"), missed_as("bob")]
    expect once() == [skipped]
    wait(5m)
    expect once() == [missed_as("bob")]

    Peers.troubles = []
    wait(10m)
    expect once() == ["language: passed as bob"]
    expect once()[0] == "language: cleanup for ann confirmed"
  })
}

test "a retried cleanup makes the trial if the journey with a ready user is paused" {
  with_config(with_back_off(limited(with_lockout_count(language_only(2), 9), 1)), () => {
    leave_changed(1)
    miss_twice()
    expect once() == ["language: skipped, paused"]
    wait(5m)
    expect once() == [unconfirmed("ann"), "language: skipped, paused"] and is_trial_due_in(10m)
  })
}

test "retried cleanups take turns at the trial, and all follow one that signs in" {
  config = with_back_off(with_lockout_count(language_only(3), 9))
  with_config(each(config, with_expiry(config, "1m")), () => {
    leave_changed(3)
    Peers.troubles = [refusing]
    _ = once()
    for user in ["ann", "bob", "cy", "ann"] {
      wait(15m)
      expect once() == [unconfirmed(user), skipped]
    }

    Peers.troubles = []
    wait(15m)
    expect once()[0] == "language: cleanup for bob confirmed" and Peers.is_clean()
  })
}

test "a cleanup that can't be retried doesn't keep another from making the trial" {
  config = with_back_off(with_lockout_count(language_only(2), 9))
  with_config(config, () => {
    leave_changed(2)
    miss_twice()
    write_file("bank/patrol.json", replace_first(config, `["chosen"`, `["online"`))
    Peers.troubles = []
    wait(5m)
    expect once()[0] == "language: cleanup for bob confirmed"
  })
}

// Kills a patrol while it waits for the answer to a call.
fn kill_during(call: Str) {
  Peers.troubles = [Trouble { ..refusing, call, delay: 8s }]
  patrol = start_command("run bank")
  wait(1s)
  if each(false, true) { power_loss() } else { kill(patrol) }
  Peers.troubles = [refusing]
}

test "a trial that's killed with its attempt counted doubles the wait, once" {
  with_config(with_back_off(language_only(3)), () => {
    miss_twice()
    wait(5m)
    kill_during("POST /login")
    expect is_trial_due_in(10m)

    // This one is killed as it waits for the site to settle.
    kill_during("none")
    expect once() == [skipped] and is_trial_due_in(10m - 31s)
    wait(10m - 31s)
    expect once() == [missed_as("ann")] and is_trial_due_in(15m)
  })
}

test "a trial that's killed before its attempt leaves the next one due" {
  with_config(with_back_off(language_only(3)), () => {
    miss_twice()
    wait(5m)
    kill_during("GET /login")
    expect once() == [missed_as("cy")] and is_trial_due_in(10m)
  })
}

test "any sign-in that's killed is a miss, and all isn't well while backing off" {
  with_config(with_back_off(language_only(3)), () => {
    _ = once()
    kill_during("POST /login")
    expect run_command("report bank").exit_code == 0

    Peers.troubles = [Trouble { ..refusing, delay: 8s }]
    patrol = start_command("once bank")
    wait(31s)
    kill(patrol)
    expect is_trial_due_in(5m) and run_command("report bank").exit_code == 4
    expect once() == [skipped]
  })
}

test "a restore forgets a sign-in that was killed before it" {
  with_config(with_back_off(language_only(3)), () => {
    kill_during("POST /login")
    expect run_command("restore bank cy").exit_code == 0
    expect once() == [missed_as("bob")] and not is_backing_off()
  })
}

test "a wait that's dated far ahead starts again with the next patrol" {
  with_config(with_back_off(language_only(3)), () => {
    move_clock(200 * 24h)
    miss_twice()
    move_clock(-200 * 24h)
    expect once() == [skipped] and is_trial_due_in(5m)
  })
}

test "walks that have a user carry on, and one that's waiting for a user is skipped" {
  with_config(with_back_off(crowded()), () => {
    is_let_in = each(false, true)
    slow = Trouble { call: "POST /login user=cy", delay: 8s }
    Peers.troubles = [
      if is_let_in { slow } else { Trouble { ..slow, status: 400 } },
      Trouble { ..refusing, status: 500 },
    ]
    patrol = start_command("once bank")
    wait(10s)
    expect news(patrol.stdout()).count(line => line.ends_with("skipped, backing off")) == 1
    expect Peers.sign_ins == ["cy"]
    expect if is_let_in { not is_backing_off() } else { is_trial_due_in(5m - 10s) }
    expect patrol.wait_for_exit(1m) == 1
  })
}

test "only one of the journeys that are due together makes the trial, in any order" {
  set_time_limit(120s)
  with_config(with_back_off(crowded()), () => {
    Peers.troubles = [Trouble { ..refusing, status: 500 }]
    _ = once()
    wait(5m)
    since = checkpoint()
    lines = simulate(only: [], () => {
      sim.set_max_delay(100ms)
      once()
    })

    expect since.outgoing_calls("POST").size == 1
    expect lines.count(line => line.ends_with("skipped, backing off")) == 3
  })
}

test "a wait is never longer than longest, however many trials have missed" {
  setting = BackOff { first: Period.of(each(1us, 5m)), longest: Period.of(1h) }
  since = Moment.epoch()
  expect Wait { since, missed_trials: each(59, 60, 64, 1_000_000) }.end(setting) == since + 1h
}
