// These tests run the real main against the fake bank, with `failures_expire_after`.
import server/scenarios { Peers, run_command, start_command, wait, write_file }
import ./bank {
  Bank, Trouble, kill, news, once, pretended_undo, refusing, report, reports_time, stop,
  with_config, wrong_password,
}
import ./configs { language_only, with_barring, with_expiry }

with scenarios, Peers = Bank { forgets_after: 30m }

const lifetime = 30m + 30s  // with the example's `settle`
const out_for_good = "ann: OUT OF SIGN-IN ATTEMPTS; 2 of 2 sign-in attempts used\n"
const out_until = "ann: OUT OF SIGN-IN ATTEMPTS until "

test "a count expires after the end of its latest miss, with no patrol running" {
  with_config(with_expiry(language_only(1)), () => {
    Peers.troubles = [Trouble { ..refusing, delay: 8s }]
    _ = once()
    wait(20m)
    _ = once()
    expect reports_time(out_until, lifetime)
    expect report().contains("Z; 2 of 2 sign-in attempts used\n")

    Peers.troubles = []
    wait(lifetime - 1s)
    expect once() == ["language: NO USER is fit for it"]
    wait(1s)
    expect report().contains("ann: ready\n") and once() == ["language: passed as ann"]
  })
}

test "a count doesn't expire without the key, and a miss from then isn't taken for an older one" {
  with_config(with_expiry(language_only(1)), () => {
    Peers.troubles = [refusing]
    _ = once()
    write_file("bank/patrol.json", language_only(1))
    wait(1h)
    _ = once()
    expect report().contains(out_for_good)

    write_file("bank/patrol.json", with_expiry(language_only(1)))
    expect reports_time(out_until, lifetime)
  })
}

test "in old state, time runs from when the next patrol starts, and not from later ones" {
  with_config(with_expiry(language_only(1)), () => {
    write_file("bank/state/ledger.json", `{"pool":{"accounts":{"ann":{"failed_sign_ins":2}}}}`)
    expect report().contains(out_for_good)
    for waited in [0m, 10m] {
      wait(waited)
      expect once() == ["language: NO USER is fit for it"]
      expect reports_time(out_until, lifetime - waited)
    }
  })
}

test "after a kill during a sign-in, time runs from when the next patrol starts" {
  with_config(with_expiry(language_only(1)), () => {
    Peers.troubles = [Trouble { ..refusing, delay: 8s }]
    _ = once()
    patrol = start_command("once bank")
    wait(1s)
    kill(patrol)
    wait(1h)
    expect report().contains(out_for_good)

    // It spends 30 s waiting for the site to settle.
    expect once() == ["language: NO USER is fit for it"]
    expect reports_time(out_until, lifetime - 30s)
  })
}

test "a spoiled user stays spoiled" {
  with_config(with_expiry(language_only(1)), () => {
    Peers.customers["ann"].password = "changed"
    _ = once()
    wait(lifetime)
    expect once() == ["language: NO USER is fit for it"]
    expect report().contains("ann: SPOILED, {wrong_password}\n")
  })
}

test "a cleanup that ran out of attempts is retried again" {
  with_config(with_expiry(language_only(1)), () => {
    Peers.troubles = [pretended_undo]
    _ = once()
    Peers.troubles = [refusing]
    patrol = start_command("run bank")
    wait(6m)
    expect report().contains("got status 400; OUT OF SIGN-IN ATTEMPTS until ")

    Peers.troubles = []
    wait(36m)
    stop(patrol)
    expect Peers.is_clean() and news(patrol.stdout()).last() == "language: passed as ann"
  })
}

test "a count that expires during a retried cleanup's sign-in doesn't change what that uses" {
  with_config(with_barring(with_expiry(language_only(1))), () => {
    Peers.troubles = [pretended_undo]
    _ = once()
    Peers.troubles = [refusing]
    _ = once()
    wait(lifetime - 4s)
    Peers.troubles = [
      Trouble { call: "GET /login", status: each(none, 403), delay: 8s },
      Trouble { ..refusing, status: 401 },
    ]
    _ = once()
    expect report().contains("; 1 of 2 sign-in attempts used")
  })
}

test "a count that has expired doesn't stop a user from being spelled another way" {
  with_config(with_expiry(language_only(1)), () => {
    Peers.troubles = [refusing]
    _ = once()
    write_file("bank/patrol.json", with_expiry(language_only(1)).replace(`"ann"`, `"Ann"`))
    write_file("bank/passwords.json", `{"Ann": "a", "bob": "b", "cy": "c"}`)
    expect run_command("once bank").exit_code == 2
    wait(lifetime)
    expect run_command("once bank").exit_code == 1
  })
}
