// These tests run the real main against the fake bank, and look at how journeys wait for a user.
import server/scenarios { Peers, start_command, wait }
import ./bank { Bank, Trouble, news, once, stop, with_config }
import ./configs { journey, one_user_for_both, with_journeys }

with scenarios, Peers = Bank {}

test "twelve journeys that are too many for their one user get it in turn" {
  names = List.filled_by(12, at => "j{at}")
  with_config(with_journeys(names.map(name => journey(name, "10s", needs: "mobile"))), () => {
    Peers.troubles = [Trouble { call: "GET /login", delay: each(970ms, 1s, 2s) }]
    patrol = start_command("run bank")
    wait(75s)
    stop(patrol)
    lines = news(patrol.stdout())
    counts = names.map(name => lines.count(line => line == "{name}: passed as cy"))
    expect counts.all(count => count >= 3 and counts.all(other => other <= count + 1))
  })
}

test "journeys that need the same user take turns, in any order" {
  set_time_limit(120s)
  with_config(one_user_for_both(), () => {
    lines = simulate(only: [], () => once())
    expect lines.sorted() == ["balance: passed as cy", "language: passed as cy"]
  })
}
