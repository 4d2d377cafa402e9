// These tests run the real main against the fake bank, one round at a time.
import json
import server/scenarios {
  Behavior, Peers, becomes_true, checkpoint, consistently, power_loss, run_command, set_disk_fault,
  set_peer, set_peer_behavior, start_command, wait, write_file,
}
import ./bank {
  Bank, Trouble, broken_undo, failed, kill, news, once, pretended_undo, refusing, report, stop,
  with_config, wrong_password,
}
import ./configs {
  example, language_only, one_user_for_both, replace_first, with_barring, with_lockout_count,
}

with scenarios, Peers = Bank {}

test "each journey gets a suitable user, and leaves it clean and signed out" {
  with_config(example(), () => {
    expect once().sorted() == ["balance: passed as cy", "language: passed as ann"]
    expect Peers.is_clean() and Peers.sessions.is_empty()
  })
}

test "a change is undone when its journey times out" {
  with_config(replace_first(language_only(1), `"20s"`, `"5s"`), () => {
    Peers.troubles = [Trouble { call: "POST /preferences language=cy", delay: 8s }]
    expect once() == [failed("choose Welsh", "the journey timed out")]
    expect Peers.is_clean()

    Peers.troubles = []
    expect once() == ["language: passed as ann"]
  })
}

test "a user isn't used again if the site only pretends to undo a change" {
  with_config(language_only(1), () => {
    Peers.troubles = [pretended_undo]
    expect once() == [failed("read the language", `the field language isn't "{{language}}"`)]
    expect once().has("language: NO USER is fit for it")

    Peers.troubles = []
    expect once() == ["language: cleanup for ann confirmed", "language: passed as ann"]
  })
}

test "the first broken step is reported, though the cleanup breaks too" {
  with_config(language_only(1), () => {
    Peers.troubles = [Trouble { call: "POST /preferences", status: 500, is_ignored: true }]
    expect once() == [failed("choose Welsh", "got status 500")]

    // Nothing was changed, and the cleanup confirmed that.
    Peers.troubles = []
    expect once() == ["language: passed as ann"]
  })
}

test "a break in undoing comes before one in signing out, which is a site failure too" {
  with_config(language_only(1), () => {
    signing_out = Trouble { call: "POST /logout", status: 500 }
    Peers.troubles = [signing_out, Trouble { call: "POST /preferences language=en", status: 400 }]
    expect once() == [failed("put the language back", "got status 400")]

    Peers.troubles = [signing_out]
    expect once() == [failed("sign out", "got status 500")]
  })
}

test "the first undo that breaks is the one that's reported" {
  undo_twice = `"undo": [{ "name": "first", "path": "/a" }, { "name": "second", "path": "/b" },`
  with_config(replace_first(language_only(1), `"undo": [`, undo_twice), () => {
    expect once() == [failed("first", "got status 400")] and Peers.is_clean()
  })
}

test "an undo puts back what was remembered, though the journey has captured it again" {
  name = `"name": "choose Welsh",`
  recapturing = name + `"capture": { "language": { "field": "language" } },`
  with_config(replace_first(language_only(1), name, recapturing), () => {
    expect once() == ["language: passed as ann"] and Peers.is_clean()
  })
}

test "a journey's timeout covers signing in, and running out of time before it costs no attempt" {
  with_config(replace_first(language_only(1), `"20s"`, `"5s"`), () => {
    Peers.troubles = [Trouble { call: "GET /login", delay: 8s }]
    expect once() == [failed("open the sign-in page", "the journey timed out")]
    expect Peers.sign_ins.is_empty() and report().contains("ann: ready\n")
  })
}

test "an undo that has nothing to undo doesn't stop the others" {
  undo_payee = `
    "undo": [
      { "name": "find the payee", "path": "/payees", "capture": { "payee": { "json": "id" } } },
      { "name": "remove the payee", "method": "DELETE", "path": "/payees/{{payee}}" },
    `
  with_config(replace_first(language_only(1), `"undo": [`, undo_payee), () => {
    since = checkpoint()
    for _ in 0..2 {
      expect once() == [failed("find the payee", "got status 400")]
    }

    expect Peers.is_clean() and since.outgoing_calls("DELETE").is_empty()
  })
}

test "sign-ins that aren't seen to succeed stop one short of the lockout count" {
  with_config(language_only(1), () => {
    Peers.troubles = [
      each(
        Trouble { call: "POST /login", delay: 15s },
        Trouble { call: "POST /login", status: 0 },
        Trouble { call: "POST /login", status: 503 },
        Trouble { call: "POST /login", status: 200 },
        Trouble { call: "GET /home", status: 500 },
      ),
    ]
    for _ in 0..2 { expect once()[0].contains(`at "send the password"`) }
    expect once().has("language: NO USER is fit for it")
    expect Peers.attempts_by("ann") == 2
  })
}

// Makes these the users who suit the journey.
fn set_users(names: [Text]) {
  users = names.map(name => "\{\"name\": \"{name}\", \"tags\": [\"chosen\"]\}").join(", ")
  ann = `{ "name": "ann", "tags": ["chosen"] }`
  write_file("bank/patrol.json", replace_first(language_only(1), ann, users))
  passwords = Map.of(names + ["bob", "cy"], name => (copy name, "{name}-secret"))
  write_file("bank/passwords.json", json.encode(passwords))
}

test "a user's failed sign-ins aren't forgotten when its name is spelled another way" {
  with_config(language_only(1), () => {
    Peers.troubles = [refusing]
    for _ in 0..2 { _ = once() }
    set_users(["Ann"])
    refused = run_command("once bank")
    expect refused.exit_code == 2 and refused.stderr.contains("the state knows Ann as ann")

    expect run_command("restore bank ann").exit_code == 0
    expect once()[0].contains("SITE FAILURE as Ann")
  })
}

table Spelling | text: Str {
  lower        | "zoé"
  upper        | "ZOÉ"
  padded       | "zoé "
  decomposed   | "zoe\u{301}"
}

type Spellings = List<Spelling> where 1 <= it.size <= 2
type Edits = List<Spellings> where it.size <= 4

test "however a user is spelled from run to run, it's never locked out" (edits: Edits) {
  set_time_limit(120s)
  with_config(language_only(1), () => {
    Peers.troubles = [refusing]
    since = checkpoint()
    for spellings in edits {
      set_users(spellings.map(spelling => copy spelling.text))
      for _ in 0..2 { _ = once() }
    }

    expect since.outgoing_calls("POST").size <= 2
  })
}

test "the password isn't sent if the ledger loses its last attempt during a walk" {
  with_config(language_only(1), () => {
    Peers.troubles = [Trouble { call: "GET /login", delay: 5s }]
    patrol = start_command("once bank")
    wait(1s)
    write_file("bank/state/ledger.json", `{"pool":{"accounts":{"ann":{"failed_sign_ins":2}}}}`)
    expect patrol.wait_for_exit(1m) == 3 and patrol.stderr().contains("ledger.json")
    expect Peers.sign_ins.is_empty()
  })
}

test "a sign-in isn't seen to succeed by finding a blank value on the page" {
  config = language_only(1)
    .replace(`"name": "ann"`, `"name": "ann", "values": {"nickname": ""}`)
    .replace(`Welcome, {{user}}`, `{{nickname}}`)
  with_config(config, () => {
    Peers.troubles = [Trouble { call: "POST /login", status: 200, is_ignored: true }]
    _ = once()
    expect report().contains("ann: ready; 1 of 2 sign-in attempts used")
  })
}

test "a request that isn't sent for a blank value costs no attempt, and leaves nothing to undo" {
  (step, path) = each(("send the password", "/login"), ("choose Welsh", "/preferences"))
  config = language_only(1).replace(`"name": "ann"`, `"name": "ann", "values": {"id": ""}`)
  (before, some(rest)) = config.cut_text(step) else panic("the config has that step")
  with_config(before + step + replace_first(rest, path, path + `{{id}}`), () => {
    since = checkpoint()
    output = run_command("once bank").stdout
    expect output.contains("SITE FAILURE as ann, at \"{step}\": id is blank")
    expect output.contains("ann: ready\n")
    expect since.outgoing_calls("POST").all(call => not call.body.contains("language"))
  })
}

test "a sign-in that works clears the count" {
  with_config(language_only(1), () => {
    for _ in 0..3 {
      Peers.troubles = [Trouble { call: "POST /login", status: 0 }]
      expect once()[0].contains(`at "send the password"`)
      Peers.troubles = []
      expect once() == ["language: passed as ann"]
    }
  })
}

test "an outage that hides the sign-in page costs no attempts" {
  with_config(language_only(1), () => {
    Peers.troubles = [Trouble { call: "GET /login", status: 503 }]
    for _ in 0..3 {
      expect once() == [failed("open the sign-in page", "got status 503")]
    }

    Peers.troubles = []
    expect once() == ["language: passed as ann"]
  })
}

fn kill_after_the_change() {
  Peers.troubles = [Trouble { call: "POST /preferences", delay: 5s }]
  patrol = start_command("once bank")
  expect becomes_true(5s, () => not Peers.is_clean())
  kill(patrol)
  Peers.troubles = []
}

test "the next patrol undoes the change of one that was killed" {
  with_config(language_only(1), () => {
    kill_after_the_change()
    expect once() == ["language: cleanup for ann confirmed", "language: passed as ann"]
    expect Peers.is_clean()
  })
}

test "cleanups stop one short of the lockout count too" {
  with_config(language_only(1), () => {
    kill_after_the_change()
    Peers.troubles = [Trouble { call: "POST /login", status: 0 }]
    for _ in 0..4 { expect once().has("language: NO USER is fit for it") }
    expect Peers.attempts_by("ann") == 1 + 2
  })
}

test "a user stays out of use if its cleanup has left the config" {
  with_config(language_only(1), () => {
    kill_after_the_change()
    write_file("bank/patrol.json", replace_first(language_only(1), `"language"`, `"renamed"`))
    expect once().has("renamed: NO USER is fit for it")
    expect Peers.attempts_by("ann") == 1
  })
}

test "a cleanup isn't retried if it no longer suits its user, or needs what wasn't remembered" {
  with_config(language_only(1), () => {
    kill_after_the_change()
    edited = each(
      replace_first(language_only(2), `["chosen"`, `["online"`),
      replace_first(language_only(2), `"remember": [`, `"remember": ["user", `),
    )
    write_file("bank/patrol.json", edited)
    output = run_command("once bank").stdout
    expect output.contains(
      "ann: NOT CLEANED UP after language, patrol.json no longer has a cleanup"
    )
    expect Peers.attempts_by("ann") == 1
  })
}

fn fail_the_undo() {
  Peers.troubles = broken_undo()
  expect once() == [failed("put the language back", "got status 500")]
}

test "a cleanup is still retried after an outage has turned its user away" {
  with_config(with_lockout_count(language_only(3), 6), () => {
    fail_the_undo()
    Peers.troubles = [Trouble { call: "POST /login", status: 401, is_ignored: true }]
    for _ in 0..2 { _ = once() }

    Peers.troubles = []
    expect once().has("language: cleanup for ann confirmed")
    expect Peers.is_clean() and run_command("report bank").exit_code == 0
  })
}

test "a user who is turned away from a retried cleanup is tried while it has attempts" {
  with_config(language_only(1), () => {
    kill_after_the_change()
    Peers.customers["ann"].password = "changed"
    for _ in 0..4 { expect once().has("language: NO USER is fit for it") }
    expect report().contains("ann: NOT CLEANED UP after language, {wrong_password}; OUT OF SIGN-IN")
    expect Peers.attempts_by("ann") == 1 + 2
  })
}

// What a sign-in can meet at each of its steps.
table Obstacle | call: Str          | status: Int | is_counted: Bool | broke: Str {
  no_page      | "GET /login"       | 500         | false            | `at "open the sign-in page": got status 500`
  barred       | "GET /login"       | 403         | true             | `at "open the sign-in page": barred`
  broken       | "POST /login"      | 500         | true             | `at "send the password": got status 500`
  refused      | "POST /login"      | 401         | true             | wrong_password
  frozen       | "GET /preferences" | 403         | true             | `at "look around": frozen`
}

fn config_for_obstacles() -> Text {
  looking = `
    {"name": "look around", "path": "/preferences", "expect": {"contains": ["csrf"]},
     "spoiled_if": {"frozen": {"status": 403}}}
    `
  with_barring(with_lockout_count(language_only(1), 4))
    .replace(`"submit":`, "\"after\": [{looking}], \"submit\":")
}

type Obstacles = List<Obstacle> where it.size <= 5

test "whatever its sign-ins meet, a cleanup is retried just while its user has attempts" (
  obstacles: Obstacles,
) {
  set_time_limit(120s)
  with_config(config_for_obstacles(), () => {
    fail_the_undo()
    var used = 0, problem = ""
    for obstacle in obstacles {
      Peers.troubles = [Trouble { call: obstacle.call, status: obstacle.status }]
      output = run_command("once bank").stdout
      expect output.contains("cleanup for ann still not confirmed") == (used < 3)
      if used < 3 {
        problem = obstacle.broke
        if obstacle.is_counted { used += 1 }
      }

      expect output.contains("  ann: NOT CLEANED UP after language, {problem}")
      expect output.contains("; {used} of 3 sign-in attempts used") == (used > 0)
    }

    Peers.troubles = []
    _ = once()
    expect Peers.is_clean() == (used < 3)
  })
}

test "a change that reaches the site after its error is still undone" {
  with_config(language_only(1), () => {
    set_peer_behavior("bank", Behavior { path: "/preferences", response: :slow(8s) })
    patrol = start_command("once bank")
    wait(4s)
    set_peer_behavior("bank", Behavior { path: "/preferences", response: :late(25s) })
    wait(8s)
    set_peer_behavior("bank", Behavior { path: "/preferences" })

    expect becomes_true(1m, () => not Peers.is_clean())
    expect patrol.wait_for_exit(2m) is not none
    expect patrol.stdout().contains(`at "choose Welsh": got status 500`)
    expect Peers.is_clean()
  })
}

test "an undo that may be late isn't confirmed until the site has settled" {
  with_config(language_only(1), () => {
    Peers.troubles = [Trouble { call: "POST /preferences language=en", status: 504 }]
    patrol = start_command("once bank")
    wait(1s)
    since = checkpoint()
    expect consistently(28s, () => since.outgoing_calls("GET").is_empty())
    expect patrol.wait_for_exit(5s) == 1 and patrol.stdout().contains("ann: ready\n")
  })
}

test "whatever fails, the next patrol leaves the user clean" {
  set_time_limit(120s)
  with_config(language_only(1), () => {
    _ = simulate(() => once())
    _ = once()
    wait(1m)
    expect Peers.is_clean()
  })
}

test "whatever fails, a wrong password never locks the user out" {
  set_time_limit(120s)
  with_config(replace_first(language_only(1), `"status": 401`, `"status": 418`), () => {
    write_file("bank/passwords.json", `{"ann":"wrong","bob":"","cy":""}`)
    simulate(() => for _ in 0..2 { _ = once() })
    for _ in 0..3 { _ = once() }
    wait(1m)
    expect Peers.attempts_by("ann") <= 2
  })
}

test "a cleanup that failed is tried again, and its user goes back to work" {
  with_config(language_only(1), () => {
    Peers.troubles = [pretended_undo]
    patrol = start_command("run bank")
    wait(90s)
    Peers.troubles = []
    wait(5m)
    stop(patrol)

    lines = news(patrol.stdout())
    expect lines[1] == "language: NO USER is fit for it"
    expect lines.has("language: cleanup for ann confirmed")
    expect lines.last() == "language: passed as ann" and Peers.is_clean()
  })
}

test "nothing is sent while the ledger can't be saved" {
  with_config(language_only(1), () => {
    patrol = start_command("run bank")
    wait(30s)
    set_disk_fault(:full)
    expect patrol.wait_for_exit(1m) == 3 and Peers.sign_ins.size == 1
  })
}

test "the rules hold on a flaky site, through a kill and a power loss" (percent: u8, pause: u8) {
  set_time_limit(120s)
  with_config(replace_first(one_user_for_both(), `"1m"`, `"20s"`), () => {
    set_peer("bank", :flaky(Int(percent) % 40))
    first = start_command("run bank")
    wait(Duration.from_seconds(pause))
    kill(first)

    _ = start_command("run bank")
    wait(2m)
    power_loss()

    // A user can only be left changed if it has no attempts left to clean up with.
    set_peer("bank", :ok)
    output = run_command("once bank").stdout
    wait(1m)
    expect Peers.is_clean()
      or (output.contains("NOT CLEANED UP") and output.contains("OUT OF SIGN-IN"))
  })
}
