// These tests run the real main on ledgers that don't say whether a site failure was resolved.
import server/scenarios { CommandResult, run_command, write_file }
import ./main

with scenarios

const config = `
  {"site": "http://127.0.0.1:9", "lockout_count": 3, "users": [{"name": "ann"}, {"name": "bob"}],
   "sign_in": {"submit": {
     "name": "sign in", "method": "POST", "path": "/login",
     "form": {"user": "{{user}}", "password": "{{password}}"},
     "expect": {"contains": ["Welcome"]}, "spoiled_if": {"wrong password": {"status": 401}}}},
   "journeys": [JOURNEYS]}
  `

const journey = `{"name": "NAME", "every": "PERIOD", "steps": [{"name": "open", "path": "/NAME"}]}`

const out_of_attempts = `
  "ann": {"failed_sign_ins": 2, "lent_at": "2026-01-05T09:00:00.123Z"},
  "bob": {"failed_sign_ins": 2, "lent_at": "2026-01-05T09:00:00.123Z"}
  `

const home_passed_and_cards_ran_out = `
  "home": {
    "latest": {"at": "2026-01-05T09:05:00.123Z", "outcome": {"passed": "ann"}},
    "passes": 1, "site_failures": 1, "spoiled_users": 0, "without_user": 0,
    "latest_site_failure": {"at": "2026-01-05T09:03:00.123Z", "outcome": {"site_failure":
      ["bob", {"step": "sign in", "reason": "got status 500", "is_spoiled": false}]}}},
  "cards": {
    "latest": {"at": "2026-01-05T09:04:00.123Z", "outcome": "no_user"},
    "passes": 0, "site_failures": 1, "spoiled_users": 0, "without_user": 2,
    "latest_site_failure": {"at": "2026-01-05T09:03:00.123Z", "outcome": {"site_failure":
      ["bob", {"step": "sign in", "reason": "got status 500", "is_spoiled": false}]}}}
  `

fn with_ledger(journeys: [Str], period: Str, accounts: Str, histories: Str, scene: fn()) {
  scripts = journeys.map(name => journey.replace("NAME", name).replace("PERIOD", period))
  scenarios.run(main.main, autostart: false, () => {
    write_file("p/patrol.json", config.replace("JOURNEYS", scripts.join(", ")))
    write_file("p/passwords.json", `{"ann":"a","bob":"b"}`)
    write_file(
      "p/state/ledger.json",
      "\{\"pool\": \{\"accounts\": \{{accounts}\}\}, \"histories\": \{{histories}\}\}",
    )
    scene()
  })
}

fn expect_report(exit_code: u8, report: Str) {
  expect run_command("report p") == CommandResult { exit_code, stdout: "{report}\n" }
}

test "a failure that no user was left to retry is unresolved, even after a restore" {
  histories = `
    "home": {
      "latest": {"at": "2026-01-05T09:04:00.123Z", "outcome": "no_user"},
      "passes": 0, "site_failures": 4, "spoiled_users": 0, "without_user": 1,
      "latest_site_failure": {"at": "2026-01-05T09:03:00.123Z", "outcome": {"site_failure":
        ["bob", {"step": "sign in", "reason": "got status 500", "is_spoiled": false}]}}}
    `
  expected = """
    Journeys
      home: NO USER is fit for it
        last result at 2026-01-05T09:04:00.123Z, and the next is OVERDUE
        so far: 0 passed, 4 site failures, 0 spoiled users, 1 without a user
        unresolved, at 2026-01-05T09:03:00.123Z: SITE FAILURE as bob, at "sign in": got status 500
    Users
      ann: OUT OF SIGN-IN ATTEMPTS; 2 of 2 sign-in attempts used
      bob: OUT OF SIGN-IN ATTEMPTS; 2 of 2 sign-in attempts used
    The site is failing.
    """
  with_ledger(["home"], "1m", out_of_attempts, histories, () => {
    expect_report(1, expected)
    expect run_command("restore p ann bob") == CommandResult { stdout: "restored 2 users\n" }
    expect_report(
      1,
      expected.replace("OUT OF SIGN-IN ATTEMPTS; 2 of 2 sign-in attempts used", "ready"),
    )
  })
}

test "a failure that was followed by a spoiled user is unresolved" {
  accounts = `
    "ann": {"failed_sign_ins": 0, "lent_at": "2026-01-05T09:00:00.123Z",
      "spoiled": "at \"open\": account closed"}
    `
  histories = `
    "home": {
      "latest": {"at": "2026-01-05T09:04:00.123Z", "outcome": {"spoiled_user":
        ["ann", {"step": "open", "reason": "account closed", "is_spoiled": true}]}},
      "passes": 7, "site_failures": 1, "spoiled_users": 1, "without_user": 0,
      "latest_site_failure": {"at": "2026-01-05T09:03:00.123Z", "outcome": {"all_turned_away":
        ["ann", "bob", {"step": "sign in", "reason": "wrong password", "is_spoiled": true}]}}}
    `
  expected = """
    Journeys
      home: SPOILED USER ann, at "open": account closed
        last result at 2026-01-05T09:04:00.123Z, and the next is OVERDUE
        so far: 7 passed, 1 site failure, 1 spoiled user, 0 without a user
        unresolved, at 2026-01-05T09:03:00.123Z: SITE FAILURE as both ann and bob, at "sign in": wrong password
    Users
      ann: SPOILED, at "open": account closed
      bob: ready
    The site is failing.
    """
  with_ledger(["home"], "1m", accounts, histories, () => expect_report(1, expected))
}

test "a pass only resolves its own journey's failure" {
  expected = """
    Journeys
      home: passed as ann
        last result at 2026-01-05T09:05:00.123Z
        so far: 1 passed, 1 site failure, 0 spoiled users, 0 without a user
        earlier, at 2026-01-05T09:03:00.123Z: SITE FAILURE as bob, at "sign in": got status 500
      cards: NO USER is fit for it
        last result at 2026-01-05T09:04:00.123Z
        so far: 0 passed, 1 site failure, 0 spoiled users, 2 without a user
        unresolved, at 2026-01-05T09:03:00.123Z: SITE FAILURE as bob, at "sign in": got status 500
    Users
      ann: ready
      bob: ready
    The site is failing.
    """
  with_ledger(["home", "cards"], "36500d", "", home_passed_and_cards_ran_out, () => {
    expect_report(1, expected)
  })
}

test "the failure of a journey that has left the config doesn't count" {
  expected = """
    Journeys
      home: passed as ann
        last result at 2026-01-05T09:05:00.123Z
        so far: 1 passed, 1 site failure, 0 spoiled users, 0 without a user
        earlier, at 2026-01-05T09:03:00.123Z: SITE FAILURE as bob, at "sign in": got status 500
    Users
      ann: ready
      bob: ready
    All is well.
    """
  with_ledger(["home"], "36500d", "", home_passed_and_cards_ran_out, () => {
    expect_report(0, expected)
  })
}

test "a failure that a pass resolved stays resolved when the users run out" {
  with_ledger(["home"], "1m", out_of_attempts, home_passed_and_cards_ran_out, () => {
    for _ in 0..2 {
      run = run_command("once p")
      expect run.exit_code == 4 and run.stdout.contains("  home: NO USER is fit for it\n")
      expect run.stdout.contains("    earlier, at 2026-01-05T09:03:00.123Z: SITE FAILURE as bob")
    }
  })
}

test "running out of users isn't a site failure" {
  histories = `
    "home": {
      "latest": {"at": "2026-01-05T09:04:00.123Z", "outcome": "no_user"},
      "passes": 3, "site_failures": 0, "spoiled_users": 0, "without_user": 1}
    `
  expected = """
    Journeys
      home: NO USER is fit for it
        last result at 2026-01-05T09:04:00.123Z, and the next is OVERDUE
        so far: 3 passed, 0 site failures, 0 spoiled users, 1 without a user
    Users
      ann: OUT OF SIGN-IN ATTEMPTS; 2 of 2 sign-in attempts used
      bob: OUT OF SIGN-IN ATTEMPTS; 2 of 2 sign-in attempts used
    No site failure is known, but the patrol needs attention.
    """
  with_ledger(["home"], "1m", out_of_attempts, histories, () => expect_report(4, expected))
}
