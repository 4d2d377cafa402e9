// These tests run the real main against the fake bank, and take users back with `restore`.
import sim
import server/scenarios {
  CommandResult, Peers, check_concurrent, run_command, start_command, wait, write_file,
}
import ./bank { Bank, Trouble, news, once, pretended_undo, report, stop, with_config }
import ./configs { language_only }

with scenarios, Peers = Bank {}

test "a running patrol takes back a user that has been restored" {
  with_config(language_only(1), () => {
    Peers.customers["ann"].password = "changed"
    patrol = start_command("run bank")
    wait(90s)
    Peers.customers["ann"].password = "ann-secret"
    expect run_command("restore bank ann") == CommandResult { stdout: "restored 1 user\n" }
    wait(1m)
    stop(patrol)
    expect news(patrol.stdout())[1..]
      == ["language: NO USER is fit for it", "language: passed as ann"]
  })
}

test "a restored user still needs its cleanup, unless the operator has done that" {
  with_config(language_only(1), () => {
    Peers.troubles = [pretended_undo]
    _ = once()
    expect run_command("restore bank ann").exit_code == 0
    expect report().contains("ann: NOT CLEANED UP")
    expect run_command("restore bank ann --cleaned").exit_code == 0
    expect report().contains("ann: ready\n")
  })
}

test "nobody is restored if one of the users is unknown or in use" {
  with_config(language_only(2), () => {
    Peers.customers["ann"].password = "changed"
    Peers.troubles = [Trouble { call: "POST /login user=bob", delay: 5s }]
    expect once()[0].contains("SPOILED USER ann")
    patrol = start_command("once bank")
    wait(1s)
    expect run_command("restore bank ann bob").stderr.contains("bob is in use by language")
    expect run_command("restore bank ann dee")
      == CommandResult { exit_code: 2, stderr: "patrol: no user is named dee\n" }
    expect patrol.wait_for_exit(1m) == 4 and patrol.stdout().contains("ann: SPOILED")
  })
}

test "two restores at once don't undo each other" {
  with_config(language_only(2), () => {
    write_file(
      "bank/state/ledger.json",
      `{"pool":{"accounts":{"ann":{"spoiled":"locked"},"bob":{"spoiled":"locked"}}}}`,
    )
    check_concurrent("restore bank ann", "restore bank bob", reads: ["report bank"])
  })
}

test "a restore during a walk doesn't lose another user's failed sign-in" {
  set_time_limit(120s)
  with_config(language_only(1), () => {
    Peers.troubles = [Trouble { call: "POST /login", status: 400 }]
    simulate(only: [], () => {
      sim.set_max_delay(1s)
      commands = [start_command("once bank"), start_command("restore bank bob")]
      expect commands[0].wait_for_exit(5m) == 1 and commands[1].wait_for_exit(5m) == 0
    })

    expect Peers.attempts_by("ann") == 1
    expect report().contains("  ann: ready; 1 of 2 sign-in attempts used\n")
  })
}
