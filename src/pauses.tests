// These tests run the real main against the fake bank, with `max_uncleaned`.
import server/scenarios {
  Peers, becomes_true, checkpoint, run_command, start_command, wait, write_file,
}
import ./bank { Bank, Trouble, broken_undo, kill, news, once, report, stop, with_config }
import ./configs { example, language_only, limited, replace_first }

with scenarios, Peers = Bank {}

fn changed_users() -> Int {
  Peers.customers.count((_, customer) => customer.language == "cy")
}

const paused = "\n    PAUSED, with 1 user not cleaned up\n"

test "a broken undo only changes so many users, and the journey resumes by itself" {
  max_uncleaned = each(1, 2)
  with_config(limited(example(), max_uncleaned), () => {
    Peers.troubles = broken_undo()
    patrol = start_command("run bank")
    wait(12m + 10s)
    expect changed_users() == max_uncleaned
    lines = news(patrol.stdout())
    expect lines.count(line => line == "language: skipped, paused") == 13 - max_uncleaned
    expect lines.count(line => line == "language: cleanup for ann still not confirmed") == 2
    expect lines.count(line => line == "balance: passed as cy") == 3
    expect report().contains("so far: 0 passed, {max_uncleaned} site failure")

    Peers.troubles = []
    wait(5m + 30s)
    stop(patrol)
    expect Peers.is_clean() and run_command("report bank").exit_code == 0
  })
}

test "a change pauses its journey after its user has left the config, but not without the key" {
  with_config(limited(language_only(3), 1), () => {
    Peers.troubles = broken_undo()
    _ = once()
    Peers.troubles = []
    without_ann = replace_first(language_only(3), `{ "name": "ann", "tags": ["chosen"] },`, "")
    write_file("bank/patrol.json", limited(without_ann, 1))
    since = checkpoint()
    expect once() == ["language: skipped, paused"] and since.outgoing_calls("GET").is_empty()
    expect report().contains("0 without a user{paused}Users\n")

    write_file("bank/patrol.json", without_ann)
    expect once() == ["language: passed as bob"] and not report().contains("PAUSED")
  })
}

test "a walk doesn't pause its journey until it ends, even once its cleanup has failed" {
  with_config(limited(language_only(1), 1), () => {
    Peers.troubles = broken_undo()
    Peers.troubles.push(Trouble { call: "POST /logout", delay: 5s })
    patrol = start_command("once bank")
    wait(1s)
    expect changed_users() == 1 and not report().contains("PAUSED")
    wait(32s)
    expect report().contains("got status 500; in use by") and not report().contains("PAUSED")
    expect patrol.wait_for_exit(1m) == 1 and patrol.stdout().contains(paused)
  })
}

test "a killed walk pauses its journey until the retried cleanup is confirmed" {
  with_config(limited(language_only(2), 1), () => {
    expect once() == ["language: passed as ann"]
    Peers.troubles = [Trouble { call: "POST /preferences", delay: 5s }]
    killed = start_command("once bank")
    expect becomes_true(5s, () => changed_users() == 1)
    kill(killed)
    expect report().contains(paused)

    // The next patrol waits for the site to settle, and then takes 5 s to undo the change.
    patrol = start_command("once bank")
    for pause in [1s, 31s] {
      wait(pause)
      run = run_command("report bank")
      expect run.stdout.contains(paused) and run.stdout.contains("bob: in use by language")
      expect run.exit_code == 4
    }

    expect patrol.wait_for_exit(1m) == 0
  })
}

test "no second user is tried for a journey that its first has paused" {
  config = limited(language_only(2), 1).replace(
    `"name": "choose Welsh",`,
    `"name": "choose Welsh", "spoiled_if": {"frozen": {"status": 403}},`,
  )
  with_config(config, () => {
    Peers.troubles = broken_undo()
    Peers.troubles.push(Trouble { call: "POST /preferences language=cy", status: 403 })
    expect once() == [`language: SITE FAILURE as ann, at "choose Welsh": frozen`]
    expect Peers.sign_ins == ["ann"] and not report().contains("SPOILED")
  })
}
