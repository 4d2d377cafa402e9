// These tests run the real main against the fake bank, and look at whole walks.
import server/scenarios {
  Peers, checkpoint, power_loss, run_command, set_disk_fault, set_peer, start_command, wait,
}
import ./bank { Bank, Trouble, failed, kill, once, report, with_config }
import ./configs { example, language_only, one_user_for_both, replace_first }

with scenarios, Peers = Bank {}

test "each journey gets a suitable user, and leaves it clean and signed out" {
  with_config(example(), () => {
    expect once().sorted() == ["balance: passed as cy", "language: passed as ann"]
    expect Peers.is_clean() and Peers.sessions.is_empty()
  })
}

test "the first broken step is reported, though the cleanup breaks too" {
  with_config(language_only(1), () => {
    Peers.troubles = [Trouble { call: "POST /preferences", status: 500, is_ignored: true }]
    expect once() == [failed("choose Welsh", "got status 500")]

    // Nothing was changed, and the cleanup confirmed that.
    Peers.troubles = []
    expect once() == ["language: passed as ann"]
  })
}

test "a break in undoing comes before one in signing out, which is a site failure too" {
  with_config(language_only(1), () => {
    signing_out = Trouble { call: "POST /logout", status: 500 }
    Peers.troubles = [signing_out, Trouble { call: "POST /preferences language=en", status: 400 }]
    expect once() == [failed("put the language back", "got status 400")]

    Peers.troubles = [signing_out]
    expect once() == [failed("sign out", "got status 500")]
  })
}

test "a journey's timeout covers signing in, and running out of time before it costs no attempt" {
  with_config(replace_first(language_only(1), `"20s"`, `"5s"`), () => {
    Peers.troubles = [Trouble { call: "GET /login", delay: 8s }]
    expect once() == [failed("open the sign-in page", "the journey timed out")]
    expect Peers.sign_ins.is_empty() and report().contains("ann: ready\n")
  })
}

test "a request that isn't sent for a blank value costs no attempt, and leaves nothing to undo" {
  (step, path) = each(("send the password", "/login"), ("choose Welsh", "/preferences"))
  config = language_only(1).replace(`"name": "ann"`, `"name": "ann", "values": {"id": ""}`)
  (before, some(rest)) = config.cut_text(step) else panic("the config has that step")
  with_config(before + step + replace_first(rest, path, path + `{{id}}`), () => {
    since = checkpoint()
    output = run_command("once bank").stdout
    expect output.contains("SITE FAILURE as ann, at \"{step}\": id is blank")
    expect output.contains("ann: ready\n")
    expect since.outgoing_calls("POST").all(call => not call.body.contains("language"))
  })
}

test "nothing is sent while the ledger can't be saved" {
  with_config(language_only(1), () => {
    patrol = start_command("run bank")
    wait(30s)
    set_disk_fault(:full)
    expect patrol.wait_for_exit(1m) == 3 and Peers.sign_ins.size == 1
  })
}

test "the rules hold on a flaky site, through a kill and a power loss" (percent: u8, pause: u8) {
  set_time_limit(120s)
  with_config(replace_first(one_user_for_both(), `"1m"`, `"20s"`), () => {
    set_peer("bank", :flaky(Int(percent) % 40))
    first = start_command("run bank")
    wait(Duration.from_seconds(pause))
    kill(first)

    _ = start_command("run bank")
    wait(2m)
    power_loss()

    // A user can only be left changed if it has no attempts left to clean up with.
    set_peer("bank", :ok)
    output = run_command("once bank").stdout
    wait(1m)
    expect Peers.is_clean()
      or (output.contains("NOT CLEANED UP") and output.contains("OUT OF SIGN-IN"))
  })
}
