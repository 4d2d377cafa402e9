// These tests run the real main against the fake bank, and look at which journeys get a turn.
import server/scenarios { Peers, start_command, wait }
import ./bank { Bank, Trouble, news, stop, with_config }
import ./configs { journey, with_back_off, with_expiry, with_journeys }

with scenarios, Peers = Bank {}

test "twelve journeys that are too many for their one user get it in turn" {
  names = List.filled_by(12, at => "j{at}")
  with_config(with_journeys(names.map(name => journey(name, "10s", needs: "mobile"))), () => {
    Peers.troubles = [Trouble { call: "GET /login", delay: each(970ms, 1s, 2s) }]
    patrol = start_command("run bank")
    wait(75s)
    stop(patrol)
    lines = news(patrol.stdout())
    counts = names.map(name => lines.count(line => line == "{name}: passed as cy"))
    expect counts.all(count => count >= 3 and counts.all(other => other <= count + 1))
  })
}

test "a journey whose users can't sign in doesn't make every trial" {
  config = with_journeys([
    journey("often", "1m", needs: "online"),
    journey("seldom", "5m", needs: "mobile"),
  ]).replace(`"online", "mobile"`, `"mobile"`)
  with_config(with_expiry(with_back_off(config, "5m", "1h")), () => {
    Peers.forgets_after = 30m
    Peers.troubles = [Trouble { call: "POST /login user=ann", delay: 1s }]  // cy signs in first.
    for user in ["ann", "bob"] { Peers.customers[user].password = "expired" }
    patrol = start_command("run bank")
    for _ in 0..18 { wait(10m) }  // A longer wait would jump over turns.
    stop(patrol)
    turns = news(patrol.stdout()).filter(line => line.starts_with("seldom"))
    skips = turns.split_where(line => line == "seldom: passed as cy")
    expect turns.size >= 36 and skips.all(run => run.size <= 3)
  })
}
