// These tests run the real main against the fake bank, and look at which journeys get a turn.
import server/scenarios { Peers, start_command, wait }
import ./bank { Bank, Trouble, news, stop, with_config }

with scenarios, Peers = Bank {}

// The example, with journeys that only sign in. Each has a name, an `every` and the tag it needs.
fn with_journeys(journeys: [(Text, Text, Text)]) -> Text {
  scripts = journeys.map(((name, period, tag)) => {
    "\{\"name\": \"{name}\", \"every\": \"{period}\", \"needs\": [\"{tag}\"]\}"
  })

  "{bank.example().cut_text(`"journeys"`).0}\"journeys\": [{scripts.join(", ")}]\}"
}

test "twelve journeys that are too many for their one user get it in turn" {
  journeys: List<(Text, Text, Text)> = List.filled_by(12, at => ("j{at}", "10s", "mobile"))
  with_config(with_journeys(journeys), () => {
    Peers.troubles = [Trouble { call: "GET /login", delay: each(970ms, 1s, 2s) }]
    patrol = start_command("run bank")
    wait(75s)
    stop(patrol)
    lines = news(patrol.stdout())
    counts = journeys.map(((name, _, _)) => lines.count(line => line == "{name}: passed as cy"))
    expect counts.all(count => count >= 3 and counts.all(other => other <= count + 1))
  })
}
