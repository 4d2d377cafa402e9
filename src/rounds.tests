// These tests run the real main against the fake bank, and look at who gets the blame.
import server/scenarios { Peers, run_command, write_file }
import ./bank { Bank, Trouble, language_only, replace_first, with_config }

with scenarios, Peers = Bank {}

// Returns the lines of progress, without their times.
fn news(output: Str) -> List<Text> {
  output.lines()
    .filter(line => line.starts_with("2027-"))
    .map(line => copy (line.cut(' ').1 else ""))
}

fn once() -> List<Text> { news(run_command("once bank").stdout) }

const wrong_password = `at "send the password": wrong password`

test "a spoiled user is set aside, and another shows that the site works" {
  with_config(language_only(2), () => {
    Peers.customers["ann"].password = "changed"
    expect once() == ["language: SPOILED USER ann, {wrong_password}", "language: passed as bob"]
    for _ in 0..2 { expect once() == ["language: passed as bob"] }
    expect Peers.attempts_by("ann") == 1
  })
}

test "a user that someone else left changed is spoiled too" {
  with_config(language_only(1), () => {
    Peers.customers["ann"].language = "cy"
    expect once() == [`language: SPOILED USER ann, at "open preferences": already in Welsh`]
    expect once() == ["language: NO USER is fit for it"]
  })
}

test "a site that refuses everyone is blamed, and no user is set aside" {
  with_config(language_only(2), () => {
    Peers.troubles = [Trouble { call: "POST /login", status: 401, is_ignored: true }]
    expect once() == ["language: SITE FAILURE as both ann and bob, {wrong_password}"]

    Peers.troubles = []
    expect once() + once() == ["language: passed as ann", "language: passed as bob"]
  })
}

test "two spoiled users don't get the site blamed, once a third is known to work" {
  with_config(language_only(3), () => {
    for _ in 0..3 { _ = once() }
    for user in ["ann", "bob"] { Peers.customers[user].password = "changed" }
    for user in ["ann", "bob"] {
      expect once() == ["language: SPOILED USER {user}, {wrong_password}", "language: passed as cy"]
    }
  })
}

test "a broken site spoils nobody" {
  with_config(language_only(1), () => {
    Peers.troubles = [Trouble { call: "GET /preferences", status: 500 }]
    for _ in 0..3 {
      expect once() == [`language: SITE FAILURE as ann, at "open preferences": got status 500`]
    }
  })
}
