// These tests run the real main on ledgers that older patrols saved.
import server/scenarios { CommandResult, run_command, write_file }
import ./bank { with_config }
import ./configs { journey, small, with_back_off, with_expiry, with_tries }

with scenarios

// Nothing listens at its site.
fn config(journeys: [Text], users: [Str] = ["ann", "bob"]) -> Text {
  small(journeys, users, site: "http://127.0.0.1:9")
}

const reading = `"steps": [{"name": "open", "path": "/"}]`

const out_of_attempts = `
  "ann": {"failed_sign_ins": 2, "lent_at": "2026-01-05T09:00:00.123Z"},
  "bob": {"failed_sign_ins": 2, "lent_at": "2026-01-05T09:00:00.123Z"}
  `

const home_passed_and_cards_ran_out = `
  "home": {
    "latest": {"at": "2026-01-05T09:05:00.123Z", "outcome": {"passed": "ann"}},
    "passes": 1, "site_failures": 1, "spoiled_users": 0, "without_user": 0,
    "latest_site_failure": {"at": "2026-01-05T09:03:00.123Z", "outcome": {"site_failure":
      ["bob", {"step": "sign in", "reason": "got status 500", "is_spoiled": false}]}}},
  "cards": {
    "latest": {"at": "2026-01-05T09:04:00.123Z", "outcome": "no_user"},
    "passes": 0, "site_failures": 1, "spoiled_users": 0, "without_user": 2,
    "latest_site_failure": {"at": "2026-01-05T09:03:00.123Z", "outcome": {"site_failure":
      ["bob", {"step": "sign in", "reason": "got status 500", "is_spoiled": false}]}}}
  `

fn with_ledger(journeys: [Str], period: Str, accounts: Str, histories: Str, scene: fn()) {
  with_config(config(journeys.map(name => journey(name, period, script: reading))), () => {
    write_file(
      "bank/state/ledger.json",
      "\{\"pool\": \{\"accounts\": \{{accounts}\}\}, \"histories\": \{{histories}\}\}",
    )
    scene()
  })
}

fn expect_report(exit_code: u8, report: Str) {
  expect run_command("report bank") == CommandResult { exit_code, stdout: "{report}\n" }
}

fn expect_refusal(command: Str, exit_code: u8, message: Str) {
  run = run_command(command)
  expect run.exit_code == exit_code and run.stdout.is_empty() and run.stderr.contains(message)
}

test "a failure that no user was left to retry is unresolved, even after a restore" {
  histories = `
    "home": {
      "latest": {"at": "2026-01-05T09:04:00.123Z", "outcome": "no_user"},
      "passes": 0, "site_failures": 4, "spoiled_users": 0, "without_user": 1,
      "latest_site_failure": {"at": "2026-01-05T09:03:00.123Z", "outcome": {"site_failure":
        ["bob", {"step": "sign in", "reason": "got status 500", "is_spoiled": false}]}}}
    `
  expected = """
    Journeys
      home: NO USER is fit for it
        last result at 2026-01-05T09:04:00.123Z, and the next is OVERDUE
        so far: 0 passed, 4 site failures, 0 spoiled users, 1 without a user
        unresolved, at 2026-01-05T09:03:00.123Z: SITE FAILURE as bob, at "sign in": got status 500
    Users
      ann: OUT OF SIGN-IN ATTEMPTS; 2 of 2 sign-in attempts used
      bob: OUT OF SIGN-IN ATTEMPTS; 2 of 2 sign-in attempts used
    The site is failing.
    """
  with_ledger(["home"], "1m", out_of_attempts, histories, () => {
    expect_report(1, expected)
    expect run_command("restore bank ann bob") == CommandResult { stdout: "restored 2 users\n" }
    expect_report(
      1,
      expected.replace("OUT OF SIGN-IN ATTEMPTS; 2 of 2 sign-in attempts used", "ready"),
    )
  })
}

test "a failure that was followed by a spoiled user is unresolved" {
  accounts = `
    "ann": {"failed_sign_ins": 0, "lent_at": "2026-01-05T09:00:00.123Z",
      "spoiled": "at \"open\": account closed"}
    `
  histories = `
    "home": {
      "latest": {"at": "2026-01-05T09:04:00.123Z", "outcome": {"spoiled_user":
        ["ann", {"step": "open", "reason": "account closed", "is_spoiled": true}]}},
      "passes": 7, "site_failures": 1, "spoiled_users": 1, "without_user": 0,
      "latest_site_failure": {"at": "2026-01-05T09:03:00.123Z", "outcome": {"all_turned_away":
        ["ann", "bob", {"step": "sign in", "reason": "wrong password", "is_spoiled": true}]}}}
    `
  expected = """
    Journeys
      home: SPOILED USER ann, at "open": account closed
        last result at 2026-01-05T09:04:00.123Z, and the next is OVERDUE
        so far: 7 passed, 1 site failure, 1 spoiled user, 0 without a user
        unresolved, at 2026-01-05T09:03:00.123Z: SITE FAILURE as both ann and bob, at "sign in": wrong password
    Users
      ann: SPOILED, at "open": account closed
      bob: ready
    The site is failing.
    """
  with_ledger(["home"], "1m", accounts, histories, () => expect_report(1, expected))
}

test "a pass only resolves its own journey's failure" {
  expected = """
    Journeys
      home: passed as ann
        last result at 2026-01-05T09:05:00.123Z
        so far: 1 passed, 1 site failure, 0 spoiled users, 0 without a user
        earlier, at 2026-01-05T09:03:00.123Z: SITE FAILURE as bob, at "sign in": got status 500
      cards: NO USER is fit for it
        last result at 2026-01-05T09:04:00.123Z
        so far: 0 passed, 1 site failure, 0 spoiled users, 2 without a user
        unresolved, at 2026-01-05T09:03:00.123Z: SITE FAILURE as bob, at "sign in": got status 500
    Users
      ann: ready
      bob: ready
    The site is failing.
    """
  with_ledger(["home", "cards"], "36500d", "", home_passed_and_cards_ran_out, () => {
    expect_report(1, expected)
  })
}

test "the failure of a journey that has left the config doesn't count" {
  expected = """
    Journeys
      home: passed as ann
        last result at 2026-01-05T09:05:00.123Z
        so far: 1 passed, 1 site failure, 0 spoiled users, 0 without a user
        earlier, at 2026-01-05T09:03:00.123Z: SITE FAILURE as bob, at "sign in": got status 500
    Users
      ann: ready
      bob: ready
    All is well.
    """
  with_ledger(["home"], "36500d", "", home_passed_and_cards_ran_out, () => {
    expect_report(0, expected)
  })
}

test "a failure that a pass resolved stays resolved when the users run out" {
  with_ledger(["home"], "1m", out_of_attempts, home_passed_and_cards_ran_out, () => {
    for _ in 0..2 {
      run = run_command("once bank")
      expect run.exit_code == 4 and run.stdout.contains("  home: NO USER is fit for it\n")
      expect run.stdout.contains("    earlier, at 2026-01-05T09:03:00.123Z: SITE FAILURE as bob")
    }
  })
}

test "running out of users isn't a site failure" {
  histories = `
    "home": {
      "latest": {"at": "2026-01-05T09:04:00.123Z", "outcome": "no_user"},
      "passes": 3, "site_failures": 0, "spoiled_users": 0, "without_user": 1}
    `
  expected = """
    Journeys
      home: NO USER is fit for it
        last result at 2026-01-05T09:04:00.123Z, and the next is OVERDUE
        so far: 3 passed, 0 site failures, 0 spoiled users, 1 without a user
    Users
      ann: OUT OF SIGN-IN ATTEMPTS; 2 of 2 sign-in attempts used
      bob: OUT OF SIGN-IN ATTEMPTS; 2 of 2 sign-in attempts used
    No site failure is known, but the patrol needs attention.
    """
  with_ledger(["home"], "1m", out_of_attempts, histories, () => expect_report(4, expected))
}

const changing = `
  "steps": [
    {"name": "open", "path": "/", "capture": {"was": {"field": "v"}}},
    {"name": "change", "method": "POST", "path": "/", "form": {"v": "x"}}],
  "cleanup": {"remember": ["was"], "max_uncleaned": LIMIT,
    "undo": [{"name": "undo", "method": "POST", "path": "/", "form": {"v": "{{was}}"}}],
    "confirm": [{"name": "confirm", "path": "/", "expect": {"fields": {"v": "{{was}}"}}}]}
  `

// Writes a config with three users, `back_off` and `failures_expire_after`. Only home is read-only.
fn use_all_settings(names: [Str], max_uncleaned: Int, tries: Int? = none, period: Str = "1m") {
  journeys = names.map(name => {
    script = if name == "home" { reading } else { changing }
    journey(name, period, script: script.replace("LIMIT", "{max_uncleaned}"))
  })

  edited = with_expiry(with_back_off(config(journeys, ["ann", "bob", "cy"]), "5m", "1h"))
  write_file(
    "bank/patrol.json",
    if tries is some(count) { with_tries(edited, count) } else { edited },
  )
}

fn left_changed(user: Str, name: Str) -> Text {
  account = `
    "USER": {"failed_sign_ins": 0, "lent_at": "2026-01-05T09:00:00.123Z", "debt": {
      "journey": "NAME", "remembered": {"was": {"text": "en"}},
      "problem": "at \"undo\": got status 500"}}
    `
  account.replace("USER", user).replace("NAME", name)
}

fn failing(name: Str, user: Str, step: Str, count: Int) -> Text {
  failure = `
    {"at": "2026-01-05T09:00:00.123Z", "outcome": {"site_failure":
      ["USER", {"step": "STEP", "reason": "got status 500", "is_spoiled": false}]}}
    `
  history = `
    "NAME": {"latest": FAILURE, "latest_site_failure": FAILURE, "is_failure_resolved": false,
      "passes": 0, "site_failures": COUNT, "spoiled_users": 0, "without_user": 0}
    `
  history
    .replace("FAILURE", failure.replace("USER", user).replace("STEP", step))
    .replace("NAME", name)
    .replace("COUNT", "{count}")
}

test "a config may have all three settings" {
  with_ledger([], "1m", "", "", () => {
    use_all_settings(["language", "home"], 1)
    expect run_command("check bank")
      == CommandResult { stdout: "2 journeys and 3 users, with no mistakes\n" }
  })
}

test "only a journey's own changes pause it, until the operator has cleaned one" {
  accounts = [("ann", "language"), ("bob", "alerts"), ("zed", "language")].map(
    ((user, name)) => left_changed(user, name)
  )
  histories = [failing("language", "ann", "undo", 2), failing("alerts", "bob", "undo", 1)]
  expected = """
    Journeys
      language: SITE FAILURE as ann, at "undo": got status 500
        last result at 2026-01-05T09:00:00.123Z, and the next is OVERDUE
        so far: 0 passed, 2 site failures, 0 spoiled users, 0 without a user
        PAUSED, with 2 users not cleaned up
      alerts: SITE FAILURE as bob, at "undo": got status 500
        last result at 2026-01-05T09:00:00.123Z, and the next is OVERDUE
        so far: 0 passed, 1 site failure, 0 spoiled users, 0 without a user
      home: not walked yet
    Users
      ann: NOT CLEANED UP after language, at "undo": got status 500
      bob: NOT CLEANED UP after alerts, at "undo": got status 500
      cy: ready
      zed: NOT CLEANED UP after language, at "undo": got status 500
    The site is failing.
    """
  with_ledger([], "1m", accounts.join(", "), histories.join(", "), () => {
    use_all_settings(["language", "alerts", "home"], 2, tries: each(none, some(2)))
    expect_report(1, expected)
    expect run_command("restore bank zed --cleaned")
      == CommandResult { stdout: "restored 1 user\n" }
    rest = expected.lines().filter(line => not line.contains("PAUSED") and not line.contains("zed"))
    expect_report(1, rest.join("\n"))
  })
}

test "a change that an older patrol was killed with pauses its journey" {
  accounts = `
    "ann": {"failed_sign_ins": 0, "lent_at": "2026-01-05T09:00:00.123Z", "holder": "language",
      "debt": {"journey": "language", "remembered": {"was": {"text": "en"}}}}
    `
  expected = """
    Journeys
      language: not walked yet
        PAUSED, with 1 user not cleaned up
    Users
      ann: NOT CLEANED UP after language
      bob: ready
      cy: ready
    No site failure is known, but the patrol needs attention.
    """
  with_ledger([], "1m", accounts, "", () => {
    use_all_settings(["language"], 1)
    expect_report(4, expected)
  })
}

test "old counts have no known expiry, and don't make the patrol back off" {
  accounts =
    out_of_attempts + `, "cy": {"failed_sign_ins": 1, "lent_at": "2026-01-05T09:00:00.123Z"}`
  expected = """
    Journeys
      home: SITE FAILURE as bob, at "sign in": got status 500
        last result at 2026-01-05T09:00:00.123Z, and the next is OVERDUE
        so far: 0 passed, 5 site failures, 0 spoiled users, 0 without a user
    Users
      ann: OUT OF SIGN-IN ATTEMPTS; 2 of 2 sign-in attempts used
      bob: OUT OF SIGN-IN ATTEMPTS; 2 of 2 sign-in attempts used
      cy: ready; 1 of 2 sign-in attempts used
    The site is failing.
    """
  with_ledger([], "1m", accounts, failing("home", "bob", "sign in", 5), () => {
    use_all_settings(["home"], 1)
    expect_report(1, expected)
  })
}

const home_passed = `
  "home": {
    "latest": {"at": "2026-01-05T08:00:00.123Z", "outcome": {"passed": "ann"}},
    "is_failure_resolved": true,
    "passes": 3, "site_failures": 0, "spoiled_users": 0, "without_user": 0}
  `

// The report on `home_passed`, with these lines about its users.
fn needing_attention(users: [Str]) -> Text {
  """
    Journeys
      home: passed as ann
        last result at 2026-01-05T08:00:00.123Z
        so far: 3 passed, 0 site failures, 0 spoiled users, 0 without a user
    Users
    {users.join("\n")}
    No site failure is known, but the patrol needs attention.
    """
}

test "saved misses expire by their dates, and a restore ends a saved wait" {
  accounts = `
    "ann": {"failed_sign_ins": 2, "lent_at": "2026-01-05T09:00:00.123Z",
      "missed_at": "2099-01-05T09:00:00.123Z"},
    "bob": {"failed_sign_ins": 2, "lent_at": "2026-01-05T09:00:00.123Z",
      "missed_at": "2026-01-05T09:00:00.123Z"},
    "cy": {"failed_sign_ins": 1, "lent_at": "2026-01-05T09:00:00.123Z",
      "missed_at": "2099-01-05T09:00:00.123Z"}
    `
  ledger = `
    {"pool": {"accounts": {ACCOUNTS}}, "histories": {HISTORIES},
     "outage": {"has_miss": true, "wait": {"since": "2026-01-05T09:00:00.123Z", "missed_trials": 2}}}
    `
  ann =
    "  ann: OUT OF SIGN-IN ATTEMPTS until 2099-01-05T09:30:30.123Z; 2 of 2 sign-in attempts used"
  with_ledger([], "1m", "", "", () => {
    use_all_settings(["home"], 1, period: "36500d")
    write_file(
      "bank/state/ledger.json",
      ledger.replace("ACCOUNTS", accounts).replace("HISTORIES", home_passed),
    )
    expect_report(4, needing_attention([
      ann,
      "  bob: ready",
      "  cy: ready; 1 of 2 sign-in attempts used",
      "Backing off; the next trial is due at 2026-01-05T09:20:00.123Z",
    ]))

    expect run_command("restore bank cy") == CommandResult { stdout: "restored 1 user\n" }
    expect_report(4, needing_attention([ann, "  bob: ready", "  cy: ready"]))
  })
}

test "a killed patrol's loan stops a restore, though the report leaves it out" {
  accounts = `
    "ann": {"failed_sign_ins": 2, "lent_at": "2026-01-05T09:00:00.123Z", "holder": "home"},
    "bob": {"failed_sign_ins": 1, "lent_at": "2026-01-05T09:00:00.123Z",
      "spoiled": "at \"sign in\": wrong password"}
    `
  with_ledger(["home"], "36500d", accounts, home_passed, () => {
    expect_refusal("restore bank bob ann", 2, "ann is in use by home")
    expect_report(4, needing_attention([
      "  ann: OUT OF SIGN-IN ATTEMPTS; 2 of 2 sign-in attempts used",
      `  bob: SPOILED, at "sign in": wrong password; 1 of 2 sign-in attempts used`,
    ]))
  })
}

test "a patrol doesn't start if a saved count is under another spelling" {
  accounts = `"ann": {"failed_sign_ins": 1, "lent_at": "2026-01-05T09:00:00.123Z"}`
  with_ledger(["home"], "36500d", accounts, "", () => {
    write_file("bank/patrol.json", config([journey("home", script: reading)], ["Ann", "bob"]))
    write_file("bank/passwords.json", `{"Ann": "Ann-pw", "bob": "bob-pw"}`)
    expect_refusal("once bank", 2, "the state knows Ann as ann")
  })
}

test "a ledger that was cut short isn't reported on" {
  with_ledger(["home"], "36500d", "", "", () => {
    write_file("bank/state/ledger.json", `{"pool": {"accounts": {"ann": {"failed_sign_ins": 2`)
    expect_refusal("report bank", 3, "damaged")
  })
}
