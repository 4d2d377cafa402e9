// These tests run the real main against the fake bank, and send it a stop signal.
import unix
import server/scenarios { HostProcess, Peers, becomes_true, run_command, start_command, wait }
import ./bank { Bank, Trouble, broken_undo, news, once, report, stop, with_config, wrong_password }
import ./configs { crowded, language_only, one_user_for_both, with_back_off }

with scenarios, Peers = Bank {}

table Signal | kind: unix.SignalKind | exit_code: Int {
  term       | :term                 | 143
  ctrl_c     | :int                  | 130
  hang_up    | :hup                  | 129
}

fn expect_quiet_end(patrol: HostProcess, signal: Signal) {
  patrol.signal(signal.kind)
  expect patrol.wait_for_exit(10m) == signal.exit_code
  expect patrol.stderr() == ""
}

test "a walk that ends long after a stop is printed and saved, with the refusal before it" {
  with_config(language_only(2), () => {
    Peers.customers["ann"].password = "changed"
    Peers.troubles = [Trouble { call: "GET /preferences", status: 500, delay: each(3s, 8s) }]
    patrol = start_command(each("run bank", "once bank"))
    wait(1s)
    expect_quiet_end(patrol, each(Signal.all))
    expect news(patrol.stdout()) == [
      "language: SPOILED USER ann, {wrong_password}",
      `language: SITE FAILURE as bob, at "open preferences": got status 500`,
    ]
    expect run_command("report bank").exit_code == 1
  })
}

test "a refusal that a stop leaves without a second opinion is judged as a lone user's is" {
  with_config(language_only(2), () => {
    Peers.troubles = [Trouble { call: "POST /login", status: 401, delay: 8s }]
    for line in ["SPOILED USER ann", "SITE FAILURE as bob"] {
      patrol = start_command("run bank")
      wait(1s)
      expect_quiet_end(patrol, :term)
      expect news(patrol.stdout()) == ["language: {line}, {wrong_password}"]
    }

    expect Peers.sign_ins == ["ann", "bob"] and saved_results() == 2
  })
}

test "a stop doesn't get a user set aside while the patrol is backing off" {
  with_config(with_back_off(language_only(3), "5s", "5s"), () => {
    Peers.troubles = [Trouble { call: "POST /login", status: 400 }]
    _ = once()
    Peers.troubles = [Trouble { call: "POST /login", status: 401, delay: 8s }]
    patrol = start_command("run bank")
    wait(1s)
    expect_quiet_end(patrol, :term)
    expect news(patrol.stdout()) == ["language: SITE FAILURE as bob, {wrong_password}"]
  })
}

test "both results are saved though Ctrl-C has also ended the output's reader" {
  with_config(language_only(2), () => {
    Peers.customers["ann"].password = "changed"
    Peers.troubles = [Trouble { call: "GET /preferences", status: 500, delay: 3s }]
    patrol = start_command("run bank", has_piped_output: true)
    wait(1s)
    patrol.close_output()
    patrol.signal(:int)
    expect patrol.wait_for_exit(1m) == 130
    expect run_command("report bank").exit_code == 1 and saved_results() == 2
  })
}

test "a retried cleanup that ends long after a stop is printed" {
  with_config(language_only(1), () => {
    Peers.troubles = broken_undo()
    _ = once()
    Peers.troubles = [Trouble { call: "POST /preferences", delay: 8s }]
    patrol = start_command("run bank")
    wait(1s)
    expect_quiet_end(patrol, :term)
    expect news(patrol.stdout()) == ["language: cleanup for ann confirmed"]
  })
}

type Seconds = Int where 0 <= it <= 9
type Fate = signs_in | is_refused | gets_error
data Visitor { fate: Fate, delay: Seconds }

fn Visitor.trouble(self, user: Str) -> Trouble {
  status: Int? = match @fate {
    :signs_in => none
    :is_refused => 401
    :gets_error => 500
  }

  Trouble { call: "POST /login user={user}", status, delay: 1s * @delay }
}

// The sum of the totals that the report gives for each journey.
fn saved_results() -> Int {
  totals = report().lines().filter(line => line.contains("so far: "))
  totals.sum(line => line.words().filter_map(word => word.to_int()).sum())
}

test "whenever the stop comes, each walk is in a result that's printed and saved" (
  ann: Visitor,
  bob: Visitor,
  cy: Visitor,
  stop_after: Seconds,
  signal: Signal,
  is_once: Bool,
  backs_off: Bool,
) {
  set_time_limit(120s)
  config = each(language_only(3), crowded())
  with_config(if backs_off { with_back_off(config, "5s", "5s") } else { config }, () => {
    Peers.troubles = [ann.trouble("ann"), bob.trouble("bob"), cy.trouble("cy")]
    patrol = start_command(if is_once { "once bank" } else { "run bank" })
    wait(1s * stop_after + 500ms)
    begun = Peers.times_of("GET /login").size
    if patrol.exit_code() is none { expect_quiet_end(patrol, signal) }

    results = news(patrol.stdout()).filter(line => not line.contains("skipped"))
    walks = results.sum(line => {
      if line.contains("NO USER") { 0 } else if line.contains("as both") { 2 } else { 1 }
    })

    expect walks == begun and Peers.times_of("GET /login").size == begun
    expect saved_results() == results.size
  })
}

test "a stop signal waits for the cleanup" {
  with_config(language_only(1), () => {
    Peers.troubles = [Trouble { call: "POST /preferences language=cy", delay: 15s }]
    patrol = start_command(each("run bank", "once bank"))
    expect becomes_true(5s, () => not Peers.is_clean())
    stop(patrol)
    expect Peers.is_clean() and report().contains("ann: ready\n")
  })
}

test "a journey that's stopped while it waits for its user records nothing" {
  with_config(one_user_for_both(), () => {
    Peers.troubles = [Trouble { call: "GET /login", delay: 5s }]
    patrol = start_command("run bank")
    wait(1s)
    expect report().contains("  cy: in use by ")
    stop(patrol)
    expect news(patrol.stdout()).size == 1 and patrol.stdout().contains("passed as cy")
    expect report().count("not walked yet") == 1
  })
}
