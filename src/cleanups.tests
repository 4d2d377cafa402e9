// These tests run the real main against the fake bank, and look at the cleanup that ends a walk.
// The other cleanups_*.tests are about what confirms one, retrying one and repeating its undo.
import server/scenarios {
  Behavior, Peers, becomes_true, checkpoint, consistently, set_peer_behavior, start_command, wait,
}
import ./bank { Bank, Trouble, failed, once, pretended_undo, with_config }
import ./configs { language_only, replace_first }

with scenarios, Peers = Bank {}

test "a change is undone when its journey times out" {
  with_config(replace_first(language_only(1), `"20s"`, `"5s"`), () => {
    Peers.troubles = [Trouble { call: "POST /preferences language=cy", delay: 8s }]
    expect once() == [failed("choose Welsh", "the journey timed out")]
    expect Peers.is_clean()

    Peers.troubles = []
    expect once() == ["language: passed as ann"]
  })
}

test "a user isn't used again if the site only pretends to undo a change" {
  with_config(language_only(1), () => {
    Peers.troubles = [pretended_undo]
    expect once() == [failed("read the language", `the field language isn't "{{language}}"`)]
    expect once().has("language: NO USER is fit for it")

    Peers.troubles = []
    expect once() == ["language: cleanup for ann confirmed", "language: passed as ann"]
  })
}

test "the first undo that breaks is the one that's reported" {
  undo_twice = `"undo": [{ "name": "first", "path": "/a" }, { "name": "second", "path": "/b" },`
  with_config(replace_first(language_only(1), `"undo": [`, undo_twice), () => {
    expect once() == [failed("first", "got status 400")] and Peers.is_clean()
  })
}

test "an undo puts back what was remembered, though the journey has captured it again" {
  name = `"name": "choose Welsh",`
  recapturing = name + `"capture": { "language": { "field": "language" } },`
  with_config(replace_first(language_only(1), name, recapturing), () => {
    expect once() == ["language: passed as ann"] and Peers.is_clean()
  })
}

test "an undo that has nothing to undo doesn't stop the others" {
  undo_payee = `
    "undo": [
      { "name": "find the payee", "path": "/payees", "capture": { "payee": { "json": "id" } } },
      { "name": "remove the payee", "method": "DELETE", "path": "/payees/{{payee}}" },
    `
  with_config(replace_first(language_only(1), `"undo": [`, undo_payee), () => {
    since = checkpoint()
    for _ in 0..2 {
      expect once() == [failed("find the payee", "got status 400")]
    }

    expect Peers.is_clean() and since.outgoing_calls("DELETE").is_empty()
  })
}

test "a change that reaches the site after its error is still undone" {
  with_config(language_only(1), () => {
    set_peer_behavior("bank", Behavior { path: "/preferences", response: :slow(8s) })
    patrol = start_command("once bank")
    wait(4s)
    set_peer_behavior("bank", Behavior { path: "/preferences", response: :late(25s) })
    wait(8s)
    set_peer_behavior("bank", Behavior { path: "/preferences" })

    expect becomes_true(1m, () => not Peers.is_clean())
    expect patrol.wait_for_exit(2m) is not none
    expect patrol.stdout().contains(`at "choose Welsh": got status 500`)
    expect Peers.is_clean()
  })
}

test "an undo that may be late isn't confirmed until the site has settled" {
  with_config(language_only(1), () => {
    Peers.troubles = [Trouble { call: "POST /preferences language=en", status: 504 }]
    patrol = start_command("once bank")
    wait(1s)
    since = checkpoint()
    expect consistently(28s, () => since.outgoing_calls("GET").is_empty())
    expect patrol.wait_for_exit(5s) == 1 and patrol.stdout().contains("ann: ready\n")
  })
}
