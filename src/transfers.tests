// These tests run the real main against a site where an undo isn't safe to repeat.
import server/scenarios { FakeResponse, PeerRequest, Peers, peer_address, start_command, wait }
import ./bank { news, stop, with_config }

with scenarios, Peers = Savings {}

const outline = `
  {"site": "SITE", "lockout_count": 99, "users": [{"name": "ann"}],
   "sign_in": {"submit": {
     "name": "sign in", "method": "POST", "path": "/login",
     "form": {"user": "{{user}}", "password": "{{password}}"}, "expect": {"contains": ["Welcome"]}}},
   "journeys": [{"name": "savings", "every": "1h",
     "steps": [
       {"name": "open", "path": "/open", "capture": {"was": {"json": "savings"}}},
       {"name": "move in", "method": "POST", "path": "/in"}],
     "cleanup": {"remember": ["was"],
       "undo": [
         {"name": "move back", "method": "POST", "path": "/back"},
         {"name": "tidy", "method": "POST", "path": "/tidy"}],
       "confirm": [{"name": "compare", "path": "/compare", "expect": {"json": {"savings": "{{was}}"}}}]}}]}
  `

fn config() -> Text { outline.replace("SITE", peer_address("bank")) }

// What goes wrong in one session.
type Fault = fine | one_read_fails

shared data Savings {
  balance: Int = 100,
  faults: List<Fault> = [],       // for each session in turn
  visits: List<List<Text>> = [],  // the paths that each session asked for
}

Savings is Peers {
  fn respond(edit self, request: PeerRequest) -> FakeResponse {
    path = request.route[1..].join("/")
    if path == "login" { @visits.push([]) } else { @visits[@visits.size - 1].push(path) }
    fault = @faults.get(@visits.size - 1) else Fault.fine
    is_first_read = @visits[@visits.size - 1].count(asked => asked == "compare") == 1
    match (path[..], fault) {
      ("login", _) => return FakeResponse { body: "Welcome" }
      ("compare", :one_read_fails) if is_first_read => return FakeResponse { status: 503 }
      ("in", _) => @balance += 1
      ("back", _) => @balance -= 1
      else => {}
    }

    FakeResponse { body: "\{\"savings\": {@balance}\}" }
  }
}

test "an undo that worked isn't sent again because confirm met a 503" {
  with_config(config(), () => {
    Peers.faults = [:one_read_fails]
    patrol = start_command("run bank")
    wait(59m)
    stop(patrol)
    expect Peers.balance == 100
    expect news(patrol.stdout()) == [
      `savings: SITE FAILURE as ann, at "compare": got status 503`,
      "savings: cleanup for ann confirmed",
    ]
  })
}
