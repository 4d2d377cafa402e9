// These tests run the real main against the fake bank, and send it a stop signal.
import unix
import server/scenarios { HostProcess, Peers, run_command, start_command, wait }
import ./bank { Bank, Trouble, language_only, news, with_config }

with scenarios, Peers = Bank {}

table Stop | kind: unix.SignalKind | exit_code: Int {
  term     | :term                 | 143
  ctrl_c   | :int                  | 130
  hang_up  | :hup                  | 129
}

const wrong_password = `at "send the password": wrong password`

fn expect_quiet_end(patrol: HostProcess, stop: Stop) {
  patrol.signal(stop.kind)
  expect patrol.wait_for_exit(10m) == stop.exit_code
  expect patrol.stderr() == ""
}

test "a walk that ends long after a stop is printed and saved, with the refusal before it" {
  with_config(language_only(2), () => {
    Peers.customers["ann"].password = "changed"
    Peers.troubles = [Trouble { call: "GET /preferences", status: 500, delay: each(3s, 8s) }]
    patrol = start_command(each("run bank", "once bank"))
    wait(1s)
    expect_quiet_end(patrol, each(Stop.all))
    expect news(patrol.stdout()) == [
      "language: SPOILED USER ann, {wrong_password}",
      `language: SITE FAILURE as bob, at "open preferences": got status 500`,
    ]
    expect run_command("report bank").exit_code == 1
  })
}
