// These tests run the real main against the fake bank, and look at how failed sign-ins are counted.
import json
import server/scenarios { Peers, checkpoint, run_command, start_command, wait, write_file }
import ./bank { Bank, Trouble, failed, once, refusing, report, with_config }
import ./configs { language_only, replace_first }

with scenarios, Peers = Bank {}

test "sign-ins that aren't seen to succeed stop one short of the lockout count" {
  with_config(language_only(1), () => {
    Peers.troubles = [
      each(
        Trouble { call: "POST /login", delay: 15s },
        Trouble { call: "POST /login", status: 0 },
        Trouble { call: "POST /login", status: 503 },
        Trouble { call: "POST /login", status: 200 },
        Trouble { call: "GET /home", status: 500 },
      ),
    ]
    for _ in 0..2 { expect once()[0].contains(`at "send the password"`) }
    expect once().has("language: NO USER is fit for it")
    expect Peers.attempts_by("ann") == 2
  })
}

// Makes these the users who suit the journey.
fn set_users(names: [Text]) {
  users = names.map(name => "\{\"name\": \"{name}\", \"tags\": [\"chosen\"]\}").join(", ")
  ann = `{ "name": "ann", "tags": ["chosen"] }`
  write_file("bank/patrol.json", replace_first(language_only(1), ann, users))
  passwords = Map.of(names + ["bob", "cy"], name => (copy name, "{name}-secret"))
  write_file("bank/passwords.json", json.encode(passwords))
}

test "a user's failed sign-ins aren't forgotten when its name is spelled another way" {
  with_config(language_only(1), () => {
    Peers.troubles = [refusing]
    for _ in 0..2 { _ = once() }
    set_users(["Ann"])
    refused = run_command("once bank")
    expect refused.exit_code == 2 and refused.stderr.contains("the state knows Ann as ann")

    expect run_command("restore bank ann").exit_code == 0
    expect once()[0].contains("SITE FAILURE as Ann")
  })
}

table Spelling | text: Str {
  lower        | "zoé"
  upper        | "ZOÉ"
  padded       | "zoé "
  decomposed   | "zoe\u{301}"
}

type Spellings = List<Spelling> where 1 <= it.size <= 2
type Edits = List<Spellings> where it.size <= 4

test "however a user is spelled from run to run, it's never locked out" (edits: Edits) {
  set_time_limit(120s)
  with_config(language_only(1), () => {
    Peers.troubles = [refusing]
    since = checkpoint()
    for spellings in edits {
      set_users(spellings.map(spelling => copy spelling.text))
      for _ in 0..2 { _ = once() }
    }

    expect since.outgoing_calls("POST").size <= 2
  })
}

test "the password isn't sent if the ledger loses its last attempt during a walk" {
  with_config(language_only(1), () => {
    Peers.troubles = [Trouble { call: "GET /login", delay: 5s }]
    patrol = start_command("once bank")
    wait(1s)
    write_file("bank/state/ledger.json", `{"pool":{"accounts":{"ann":{"failed_sign_ins":2}}}}`)
    expect patrol.wait_for_exit(1m) == 3 and patrol.stderr().contains("ledger.json")
    expect Peers.sign_ins.is_empty()
  })
}

test "a sign-in isn't seen to succeed by finding a blank value on the page" {
  config = language_only(1)
    .replace(`"name": "ann"`, `"name": "ann", "values": {"nickname": ""}`)
    .replace(`Welcome, {{user}}`, `{{nickname}}`)
  with_config(config, () => {
    Peers.troubles = [Trouble { call: "POST /login", status: 200, is_ignored: true }]
    _ = once()
    expect report().contains("ann: ready; 1 of 2 sign-in attempts used")
  })
}

test "a sign-in that works clears the count" {
  with_config(language_only(1), () => {
    for _ in 0..3 {
      Peers.troubles = [Trouble { call: "POST /login", status: 0 }]
      expect once()[0].contains(`at "send the password"`)
      Peers.troubles = []
      expect once() == ["language: passed as ann"]
    }
  })
}

test "an outage that hides the sign-in page costs no attempts" {
  with_config(language_only(1), () => {
    Peers.troubles = [Trouble { call: "GET /login", status: 503 }]
    for _ in 0..3 {
      expect once() == [failed("open the sign-in page", "got status 503")]
    }

    Peers.troubles = []
    expect once() == ["language: passed as ann"]
  })
}

test "whatever fails, a wrong password never locks the user out" {
  set_time_limit(120s)
  with_config(replace_first(language_only(1), `"status": 401`, `"status": 418`), () => {
    write_file("bank/passwords.json", `{"ann":"wrong","bob":"","cy":""}`)
    simulate(() => for _ in 0..2 { _ = once() })
    for _ in 0..3 { _ = once() }
    wait(1m)
    expect Peers.attempts_by("ann") <= 2
  })
}
