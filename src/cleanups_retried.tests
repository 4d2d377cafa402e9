// These tests run the real main against the fake bank, after a cleanup has failed or been killed.
import server/scenarios { Peers, becomes_true, run_command, start_command, wait, write_file }
import ./bank {
  Bank, Trouble, broken_undo, failed, kill, news, once, pretended_undo, report, stop, with_config,
  wrong_password,
}
import ./configs { language_only, replace_first, with_barring, with_lockout_count }

with scenarios, Peers = Bank {}

test "a cleanup that failed is tried again, and its user goes back to work" {
  with_config(language_only(1), () => {
    Peers.troubles = [pretended_undo]
    patrol = start_command("run bank")
    wait(90s)
    Peers.troubles = []
    wait(5m)
    stop(patrol)

    lines = news(patrol.stdout())
    expect lines[1] == "language: NO USER is fit for it"
    expect lines.has("language: cleanup for ann confirmed")
    expect lines.last() == "language: passed as ann" and Peers.is_clean()
  })
}

fn kill_after_the_change() {
  Peers.troubles = [Trouble { call: "POST /preferences", delay: 5s }]
  patrol = start_command("once bank")
  expect becomes_true(5s, () => not Peers.is_clean())
  kill(patrol)
  Peers.troubles = []
}

test "the next patrol undoes the change of one that was killed" {
  with_config(language_only(1), () => {
    kill_after_the_change()
    expect once() == ["language: cleanup for ann confirmed", "language: passed as ann"]
    expect Peers.is_clean()
  })
}

test "cleanups stop one short of the lockout count too" {
  with_config(language_only(1), () => {
    kill_after_the_change()
    Peers.troubles = [Trouble { call: "POST /login", status: 0 }]
    for _ in 0..4 { expect once().has("language: NO USER is fit for it") }
    expect Peers.attempts_by("ann") == 1 + 2
  })
}

test "a user stays out of use if its cleanup has left the config" {
  with_config(language_only(1), () => {
    kill_after_the_change()
    write_file("bank/patrol.json", replace_first(language_only(1), `"language"`, `"renamed"`))
    expect once().has("renamed: NO USER is fit for it")
    expect Peers.attempts_by("ann") == 1
  })
}

test "a cleanup isn't retried if it no longer suits its user, or needs what wasn't remembered" {
  with_config(language_only(1), () => {
    kill_after_the_change()
    edited = each(
      replace_first(language_only(2), `["chosen"`, `["online"`),
      replace_first(language_only(2), `"remember": [`, `"remember": ["user", `),
    )
    write_file("bank/patrol.json", edited)
    output = run_command("once bank").stdout
    expect output.contains(
      "ann: NOT CLEANED UP after language, patrol.json no longer has a cleanup"
    )
    expect Peers.attempts_by("ann") == 1
  })
}

fn fail_the_undo() {
  Peers.troubles = broken_undo()
  expect once() == [failed("put the language back", "got status 500")]
}

test "a cleanup is still retried after an outage has turned its user away" {
  with_config(with_lockout_count(language_only(3), 6), () => {
    fail_the_undo()
    Peers.troubles = [Trouble { call: "POST /login", status: 401, is_ignored: true }]
    for _ in 0..2 { _ = once() }

    Peers.troubles = []
    expect once().has("language: cleanup for ann confirmed")
    expect Peers.is_clean() and run_command("report bank").exit_code == 0
  })
}

test "a user who is turned away from a retried cleanup is tried while it has attempts" {
  with_config(language_only(1), () => {
    kill_after_the_change()
    Peers.customers["ann"].password = "changed"
    for _ in 0..4 { expect once().has("language: NO USER is fit for it") }
    expect report().contains("ann: NOT CLEANED UP after language, {wrong_password}; OUT OF SIGN-IN")
    expect Peers.attempts_by("ann") == 1 + 2
  })
}

// What a sign-in can meet at each of its steps.
table Obstacle | call: Str          | status: Int | is_counted: Bool | broke: Str {
  no_page      | "GET /login"       | 500         | false            | `at "open the sign-in page": got status 500`
  barred       | "GET /login"       | 403         | true             | `at "open the sign-in page": barred`
  broken       | "POST /login"      | 500         | true             | `at "send the password": got status 500`
  refused      | "POST /login"      | 401         | true             | wrong_password
  frozen       | "GET /preferences" | 403         | true             | `at "look around": frozen`
}

fn config_for_obstacles() -> Text {
  looking = `
    {"name": "look around", "path": "/preferences", "expect": {"contains": ["csrf"]},
     "spoiled_if": {"frozen": {"status": 403}}}
    `
  with_barring(with_lockout_count(language_only(1), 4))
    .replace(`"submit":`, "\"after\": [{looking}], \"submit\":")
}

type Obstacles = List<Obstacle> where it.size <= 5

test "whatever its sign-ins meet, a cleanup is retried just while its user has attempts" (
  obstacles: Obstacles,
) {
  set_time_limit(120s)
  with_config(config_for_obstacles(), () => {
    fail_the_undo()
    var used = 0, problem = ""
    for obstacle in obstacles {
      Peers.troubles = [Trouble { call: obstacle.call, status: obstacle.status }]
      output = run_command("once bank").stdout
      expect output.contains("cleanup for ann still not confirmed") == (used < 3)
      if used < 3 {
        problem = obstacle.broke
        if obstacle.is_counted { used += 1 }
      }

      expect output.contains("  ann: NOT CLEANED UP after language, {problem}")
      expect output.contains("; {used} of 3 sign-in attempts used") == (used > 0)
    }

    Peers.troubles = []
    _ = once()
    expect Peers.is_clean() == (used < 3)
  })
}

test "whatever fails, the next patrol leaves the user clean" {
  set_time_limit(120s)
  with_config(language_only(1), () => {
    _ = simulate(() => once())
    _ = once()
    wait(1m)
    expect Peers.is_clean()
  })
}
