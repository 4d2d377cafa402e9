// These tests run the real main against the fake bank, one round at a time.
import server/scenarios { Behavior, Peers, run_command, set_peer_behavior }
import ./bank { Bank, Trouble, language_only, replace_first, with_config }

with scenarios, Peers = Bank {}

fn once() -> Text { run_command("once bank").stdout }

test "each journey gets a suitable user, and leaves it clean and signed out" {
  with_config(bank.example(), () => {
    output = once()
    expect output.contains("language: passed as ann") and output.contains("balance: passed as cy")
    expect Peers.is_clean() and Peers.sessions.is_empty()
  })
}

test "a change is undone when its journey times out" {
  with_config(replace_first(language_only(1), `"20s"`, `"5s"`), () => {
    Peers.troubles = [Trouble { call: "POST /preferences language=cy", delay: 8s }]
    expect once().contains(`at "choose Welsh": the journey timed out`)
    expect Peers.is_clean()

    Peers.troubles = []
    expect once().contains("language: passed as ann")
  })
}

test "a user isn't used again if the site only pretends to undo a change" {
  with_config(language_only(1), () => {
    Peers.troubles = [Trouble { call: "POST /preferences language=en", is_ignored: true }]
    expect once().contains(`at "read the language": the field language isn't "{{language}}"`)
    expect once().contains("language: no user")
  })
}

test "the first broken step is reported, though the cleanup breaks too" {
  with_config(language_only(1), () => {
    Peers.troubles = [Trouble { call: "POST /preferences", status: 500, is_ignored: true }]
    expect once().contains(`at "choose Welsh": got status 500`)

    // Nothing was changed, and the cleanup confirmed that.
    Peers.troubles = []
    expect once().contains("language: passed as ann")
  })
}

test "sign-ins that aren't seen to succeed stop one short of the lockout count" {
  with_config(language_only(1), () => {
    Peers.troubles = [
      each(
        Trouble { call: "POST /login", delay: 15s },
        Trouble { call: "POST /login", status: 0 },
        Trouble { call: "POST /login", status: 503 },
        Trouble { call: "POST /login", status: 200 },
        Trouble { call: "GET /home", status: 500 },
      ),
    ]
    for _ in 0..2 { expect once().contains(`at "send the password"`) }
    expect once().contains("language: no user")
    expect Peers.attempts_by("ann") == 2
  })
}

test "a sign-in that works clears the count" {
  with_config(language_only(1), () => {
    for _ in 0..3 {
      Peers.troubles = [Trouble { call: "POST /login", status: 0 }]
      expect once().contains(`at "send the password"`)
      Peers.troubles = []
      expect once().contains("language: passed as ann")
    }
  })
}

test "an outage that hides the sign-in page costs no attempts" {
  with_config(language_only(1), () => {
    Peers.troubles = [Trouble { call: "GET /login", status: 503 }]
    for _ in 0..3 {
      expect once().contains(`at "open the sign-in page": got status 503`)
    }

    Peers.troubles = []
    expect once().contains("language: passed as ann")
  })
}
