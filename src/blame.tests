// These tests run the real main against the fake bank, and look at who gets the blame.
import json
import sim
import server/scenarios { Peers, checkpoint, run_command, write_file }
import ./bank { Bank, Trouble, news, once, pretended_undo, with_config, wrong_password }
import ./configs {
  example, journey, language_only, replace_first, with_journeys, with_lockout_count,
}

with scenarios, Peers = Bank {}

test "a spoiled user is set aside, and another shows that the site works" {
  with_config(language_only(2), () => {
    Peers.customers["ann"].password = "changed"
    expect once() == ["language: SPOILED USER ann, {wrong_password}", "language: passed as bob"]
    for _ in 0..2 { expect once() == ["language: passed as bob"] }
    expect Peers.attempts_by("ann") == 1
  })
}

test "a user that someone else left changed is spoiled too" {
  with_config(language_only(1), () => {
    Peers.customers["ann"].language = "cy"
    expect once() == [`language: SPOILED USER ann, at "open preferences": already in Welsh`]
    expect once() == ["language: NO USER is fit for it"]
  })
}

test "a site that refuses everyone is blamed, and no user is set aside" {
  with_config(language_only(2), () => {
    Peers.troubles = [Trouble { call: "POST /login", status: 401, is_ignored: true }]
    expect once() == ["language: SITE FAILURE as both ann and bob, {wrong_password}"]

    Peers.troubles = []
    expect once() + once() == ["language: passed as ann", "language: passed as bob"]
  })
}

test "the last user isn't blamed for an outage that has turned the others away" {
  with_config(with_lockout_count(language_only(3), 4), () => {
    Peers.troubles = [Trouble { call: "POST /login", status: 401 }]
    for _ in 0..4 {
      expect once()[0].starts_with("language: SITE FAILURE as both")
    }

    fifth = run_command("once bank")
    expect news(fifth.stdout) == ["language: SITE FAILURE as ann, {wrong_password}"]
    expect fifth.stdout.contains("so far: 0 passed, 5 site failures, 0 spoiled users")
    expect fifth.exit_code == 1 and not fifth.stdout.contains("SPOILED")

    expect once() == ["language: NO USER is fit for it"]
    expect ["ann", "bob", "cy"].all(user => Peers.attempts_by(user) == 3)
  })
}

test "a lone user is spoiled by a refusal that repeats a resolved failure" {
  with_config(language_only(2), () => {
    turning_away = Trouble { call: "POST /login", status: 401 }
    Peers.troubles = [turning_away]
    expect once() == ["language: SITE FAILURE as both ann and bob, {wrong_password}"]

    Peers.troubles = [Trouble { ..turning_away, call: "POST /login user=ann" }]
    expect once() == ["language: SPOILED USER ann, {wrong_password}", "language: passed as bob"]

    Peers.troubles = [turning_away]
    expect once() == ["language: SPOILED USER bob, {wrong_password}"]
    expect run_command("report bank").exit_code == 4
  })
}

test "a lone user is given the benefit of the doubt each time, but no extra attempts" {
  with_config(with_lockout_count(language_only(2), 4), () => {
    Peers.troubles = [Trouble { call: "POST /login", status: 401 }]
    for _ in 0..3 { _ = once() }
    expect run_command("restore bank bob").exit_code == 0
    for _ in 0..3 {
      expect once() == ["language: SITE FAILURE as bob, {wrong_password}"]
    }

    expect once() == ["language: NO USER is fit for it"]
    expect Peers.attempts_by("ann") == 3 and Peers.attempts_by("bob") == 6
  })
}

test "another journey's users count as a second opinion, after a restart too" {
  with_config(language_only(2), () => {
    Peers.troubles = [Trouble { call: "POST /login", status: 401 }]
    expect once() == ["language: SITE FAILURE as both ann and bob, {wrong_password}"]

    write_file("bank/patrol.json", example())
    expect once().has("balance: SITE FAILURE as cy, {wrong_password}")
  })
}

test "a user isn't its own second opinion under another spelling" {
  refusal = Break { step: "a", reason: "b", is_spoiled: true, is_in_sign_in: true }
  witnesses = [Witness { user: "ann", refusal }]
  expect weigh_alone("Ann", refusal, none, witnesses) == :spoiled_user("Ann", refusal)
  expect weigh_alone("bob", refusal, none, witnesses) == :site_failure("bob", refusal)
}

// Writes a config in which every user suits every journey.
fn share_users(journey_count: Int, user_count: Int, lockout_count: Int) {
  names = List.filled_by(user_count, number => "user{number}")
  users = names.map(name => `{"name": "NAME"}`.replace("NAME", name))
  journeys = List.filled_by(journey_count, number => journey("journey{number}"))
  var config = json.decode<json.Tree>(with_lockout_count(with_journeys(journeys), lockout_count))
  _ = config.put("users", json.decode<json.Tree>("[{users.join(",")}]"))
  write_file("bank/patrol.json", config.json())
  write_file("bank/passwords.json", json.encode(Map.of(names, name => (copy name, "secret"))))
}

fn expect_outage_blamed_on_site() {
  Peers.troubles = [Trouble { call: "POST /login", status: 401, is_ignored: true }]
  run = run_command("once bank")
  expect run.exit_code == 1 and not run.stdout.contains("SPOILED")
}

test "an outage isn't blamed on users that journeys share" {
  (journey_count, user_count, lockout_count) = each((2, 2, 2), (3, 2, 3), (10, 5, 3))
  with_config(example(), () => {
    share_users(journey_count, user_count, lockout_count)
    expect_outage_blamed_on_site()
  })
}

test "however journeys share users, an outage spoils nobody and locks nobody out" {
  set_time_limit(120s)
  (journey_count, user_count, lockout_count) = (each(1..=5), each(2..=4), each(2..=4))
  with_config(example(), () => {
    share_users(journey_count, user_count, lockout_count)
    since = checkpoint()
    for _ in 0..2 { expect_outage_blamed_on_site() }
    for number in 0..user_count {
      sent = since.outgoing_calls("POST").count(call => call.body.contains("user=user{number}&"))
      expect sent < lockout_count
    }
  })
}

test "journeys that share users find an outage in any order" {
  set_time_limit(120s)
  with_config(example(), () => {
    share_users(journey_count: 3, user_count: 2, lockout_count: 2)
    simulate(only: [], () => {
      sim.set_max_delay(100ms)
      expect_outage_blamed_on_site()
    })
  })
}

test "a user who is turned away from a retried cleanup counts as a second opinion" {
  with_config(language_only(2), () => {
    Peers.troubles = [pretended_undo]
    _ = once()
    Peers.troubles = [Trouble { call: "POST /login", status: 401, is_ignored: true }]
    expect once().has("language: SITE FAILURE as bob, {wrong_password}")
  })
}

test "a refusal after signing in isn't taken for one in signing in, though its step has that name" {
  config = example()
    .replace(`"open preferences"`, `"send the password"`)
    .replace(`"already in Welsh"`, `"wrong password": { "status": 401 }, "already in Welsh"`)
    .replace(`"needs": ["online"]`, `"needs": ["chosen"]`)
  with_config(replace_first(config, `["online"`, `["chosen"`), () => {
    // ann signs in, then cy is turned away, and then ann is.
    Peers.troubles = [
      Trouble { call: "POST /login user=cy", status: 401, delay: 2s, is_ignored: true },
      Trouble { call: "GET /preferences", status: 401, delay: 4s },
    ]
    expect once() == [
      "balance: SPOILED USER cy, {wrong_password}",
      "language: SPOILED USER ann, {wrong_password}",
    ]
  })
}

// Ways for the site to treat every user alike. Some share just a step, and some just a reason.
table Weather    | call: Str          | status: Int | is_refusal: Bool | broke: Str? {
  fine           | "none"             | 200         | false            | none
  broken         | "POST /login"      | 500         | false            | `at "send the password": got status 500`
  refusing       | "POST /login"      | 401         | true             | wrong_password
  locking        | "POST /login"      | 403         | true             | `at "send the password": locked`
  refusing_later | "GET /preferences" | 401         | true             | `at "open preferences": wrong password`
}

fn config_for_weather(user_count: Int, lockout_count: Int) -> Text {
  with_lockout_count(language_only(user_count), lockout_count)
    .replace(`{ "contains": ["account is locked"] }`, `{ "status": 403 }`)
    .replace(`"already in Welsh"`, `"wrong password": { "status": 401 }, "already in Welsh"`)
}

// The users who were turned away in signing in, and how, since anyone last signed in.
data Witnesses { refused: Set<(Text, Weather)> = Set() }

fn Witnesses.watch(edit self, user: Str, weather: Weather) {
  if weather.call != "POST /login" {
    @refused = Set()
  } else if weather.is_refusal {
    @refused.add((copy user, weather))
  }
}

// What a round has to say, from who is fit, the journey's unresolved failure and the witnesses.
fn expected_blame(weather: Weather, fit: [Str], unresolved: Str?, witnesses: Witnesses) -> Str {
  if fit.is_empty() { return "NO USER" }
  if weather.broke is none { return "passed" }
  is_known_outage = fit.size > 1
    or unresolved == weather.broke
    or witnesses.refused.any(((user, met)) => user != fit[0] and met == weather)
  if weather.is_refusal and not is_known_outage { "SPOILED USER" } else { "SITE FAILURE" }
}

type Few = Int where 1 <= it <= 3
type Spells = List<(Weather, Few)> where it.size <= 5

test "a user is only blamed if nothing shows that the site is at fault" (
  user_count: Few,
  attempts: Few,
  spells: Spells,
) {
  set_time_limit(120s)
  with_config(config_for_weather(user_count, attempts + 1), () => {
    users = ["ann", "bob", "cy"].first_items(user_count)
    var unresolved: Text? = none, spoiled = Set<Text>(), failures = Map<Text, Int>()
    var witnesses = Witnesses {}
    for (weather, rounds) in spells {
      Peers.troubles = [Trouble { call: weather.call, status: weather.status }]
      for _ in 0..rounds {
        fit = users.filter(user => not spoiled.has(user) and (failures.get(user) else 0) < attempts)
        blame = expected_blame(weather, fit, unresolved, witnesses)
        Peers.sign_ins = []
        output = run_command("once bank").stdout
        lines = news(output)
        expect lines.size == 1 and lines[0].starts_with("language: {blame}")

        if blame == "SPOILED USER" { spoiled.add(fit[0]) }
        if blame is "passed" | "SITE FAILURE" { unresolved = weather.broke }
        for user in users {
          expect output.contains("  {user}: SPOILED") == spoiled.has(user)
        }

        // Whoever got the blame, nobody reaches the lockout count.
        for user in Peers.sign_ins {
          witnesses.watch(user, weather)
          if weather.call == "POST /login" { failures.increment(user) } else { failures[user] = 0 }
        }

        expect failures.all((_, count) => count <= attempts)
      }
    }
  })
}

type Walker = ann | bob | cy
type Turns = List<(Walker, Weather)> where it.size <= 8

// Each user has a journey to itself, so there's never a second to try. It's restored for each turn.
test "a lone user is only blamed if no other journey shows that the site is at fault" (
  turns: Turns,
) {
  set_time_limit(120s)
  config = config_for_weather(1, 3)
  with_config(config, () => {
    var unresolved = Map<Text, Text?>(), witnesses = Witnesses {}
    for (walker, weather) in turns {
      user = walker.name
      own = config
        .replace(`"chosen"`, `"online"`)
        .replace("\"{user}\", \"tags\": [", "\"{user}\", \"tags\": [\"own\", ")
        .replace(`"needs": ["online"]`, `"needs": ["own"]`)
        .replace(`"name": "language"`, "\"name\": \"{user}'s\"")
      write_file("bank/patrol.json", own)
      expect run_command("restore bank {user}").exit_code == 0

      Peers.troubles = [Trouble { call: weather.call, status: weather.status }]
      edit failure = unresolved.get_or_insert(user, none)
      blame = expected_blame(weather, [user], failure, witnesses)
      output = run_command("once bank").stdout
      expect news(output)[0].starts_with("{user}'s: {blame}")
      expect output.contains("  {user}: SPOILED") == (blame == "SPOILED USER")

      if blame != "SPOILED USER" { failure = weather.broke }
      witnesses.watch(user, weather)
    }
  })
}

test "two spoiled users don't get the site blamed, once a third is known to work" {
  with_config(language_only(3), () => {
    for _ in 0..3 { _ = once() }
    for user in ["ann", "bob"] { Peers.customers[user].password = "changed" }
    for user in ["ann", "bob"] {
      expect once() == ["language: SPOILED USER {user}, {wrong_password}", "language: passed as cy"]
    }
  })
}

test "a broken site spoils nobody" {
  with_config(language_only(1), () => {
    Peers.troubles = [Trouble { call: "GET /preferences", status: 500 }]
    for _ in 0..3 {
      expect once() == [`language: SITE FAILURE as ann, at "open preferences": got status 500`]
    }
  })
}
