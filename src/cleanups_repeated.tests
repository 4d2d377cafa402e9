// These tests run the real main against a site where an undo isn't safe to repeat.
import server/scenarios { FakeResponse, PeerRequest, Peers, start_command, wait, write_file }
import ./bank { kill, news, once, report, stop, with_config }
import ./configs { journey, limited, small, with_lockout_count }

with scenarios, Peers = Savings {}

const transfer = `
  "steps": [
    {"name": "open", "path": "/open", "capture": {"was": {"json": "savings"}}},
    {"name": "move in", "method": "POST", "path": "/in"}],
  "cleanup": {"remember": ["was"],
    "undo": [
      {"name": "move back", "method": "POST", "path": "/back"},
      {"name": "tidy", "method": "POST", "path": "/tidy"}],
    "confirm": [{"name": "compare", "path": "/compare", "expect": {"json": {"savings": "{{was}}"}}}]}
  `

fn config() -> Text {
  with_lockout_count(small([journey("savings", "1h", script: transfer)]), 99)
}

// What goes wrong in one session.
type Fault =
  | fine
  | sign_in_fails
  | move_back_fails
  | tidy_fails
  | one_read_fails
  | every_read_fails
  | killed_in_read

shared data Savings {
  balance: Int = 100,
  faults: List<Fault> = [],       // for each session in turn
  visits: List<List<Text>> = [],  // the paths that each session asked for
  is_stalling: Bool = false,
}

Savings is Peers {
  fn respond(edit self, request: PeerRequest) -> FakeResponse {
    path = request.route[1..].join("/")
    if path == "login" { @visits.push([]) } else { @visits[@visits.size - 1].push(path) }
    fault = @faults.get(@visits.size - 1) else Fault.fine
    is_first_read = @visits[@visits.size - 1].count(asked => asked == "compare") == 1
    match (path[..], fault) {
      ("login", :sign_in_fails)
        | ("back", :move_back_fails)
        | ("tidy", :tidy_fails)
        | ("compare", :every_read_fails) => return FakeResponse { status: 400 }
      ("compare", :killed_in_read) => {
        @is_stalling = true
        return FakeResponse { delay_ms: 9000 }
      }
      ("login", _) => return FakeResponse { body: "Welcome, go back!" }
      ("compare", :one_read_fails) if is_first_read => return FakeResponse { status: 503 }
      ("in", _) => @balance += 1
      ("back", _) => @balance -= 1
      else => {}
    }

    FakeResponse { body: "\{\"savings\": {@balance}\}" }
  }
}

test "an undo that worked isn't sent again because confirm met a 503" {
  with_config(config(), () => {
    Peers.faults = [:one_read_fails]
    patrol = start_command("run bank")
    wait(59m)
    stop(patrol)
    expect Peers.balance == 100
    expect news(patrol.stdout()) == [
      `savings: SITE FAILURE as ann, at "compare": got status 503`,
      "savings: cleanup for ann confirmed",
    ]
  })
}

test "an undo isn't led astray by a confirm that went first" {
  // The undo follows a link that's relative to the sign-in page. The first step of confirm is in
  // another folder, and captures another value under the link's name.
  look = `
    {"name": "look", "path": "/a/b", "expect": {"contains": ["savings"]},
     "capture": {"next": {"json": "savings"}}}
    `
  script = config()
    .replace(`["Welcome"]}`, `["Welcome"]}, "capture": {"next": {"between": ["go ", "!"]}}`)
    .replace(`"/back"`, `"{{next}}"`)
    .replace(`"confirm": [`, "\"confirm\": [{look}, ")
  with_config(script, () => {
    Peers.faults = [:every_read_fails, :every_read_fails]
    for _ in 0..2 { _ = once() }
    expect Peers.visits[1] == ["a/b", "compare", "back", "tidy", "a/b", "compare"]
  })
}

test "a change that an older patrol saved is undone before it's confirmed" {
  older = `
    {"pool": {"accounts": {"ann": {"failed_sign_ins": 0, "lent_at": "2026-01-05T09:00:00.123Z",
      "debt": {"journey": "savings", "remembered": {"was": {"text": "100"}},
        "problem": "at \"compare\": got status 503"}}}}}
    `
  with_config(limited(config(), 1), () => {
    write_file("bank/state/ledger.json", older)
    expect report().contains("    PAUSED, with 1 user not cleaned up\n")
    expect report().contains(`ann: NOT CLEANED UP after savings, at "compare": got status 503`)
    Peers.balance = 101
    expect once()[0] == "savings: cleanup for ann confirmed"
    expect Peers.visits[0] == ["back", "tidy", "compare"]
  })
}

// A slow model of the sessions. Once every step of the undo has passed, a retry compares first, and
// only undoes again if that doesn't confirm it.
data Model { surplus: Int = 0, is_owed: Bool = false, has_undone: Bool = false }

// Returns the paths that the next session asks for.
fn Model.visit(edit self, fault: Fault) -> List<Text> {
  var paths = List<Text>()
  if fault is :sign_in_fails { return paths }
  if not @is_owed {
    paths += ["open", "in"]
    self = Model { surplus: 1, is_owed: true }
  } else if @has_undone {
    @compare(fault, edit paths)
    if not @is_owed or fault is :killed_in_read { return paths }
  }

  paths += ["back", "tidy"]
  if fault is not :move_back_fails { @surplus -= 1 }
  if fault is not (:move_back_fails | :tidy_fails) { @has_undone = true }
  @compare(fault, edit paths)
  paths
}

fn Model.compare(edit self, fault: Fault, edit paths: List<Text>) {
  is_answered = match fault {
    :every_read_fails | :killed_in_read => false
    :one_read_fails => paths.has("compare")
    else => true
  }

  paths.push("compare")
  if is_answered and @surplus == 0 { @is_owed = false }
}

type Faults = List<Fault> where 2 <= it.size <= 6

test "through any faults and kills, confirm goes first just once the whole undo has passed" (
  faults: Faults,
) {
  set_time_limit(120s)
  with_config(config(), () => {
    Peers.faults = faults
    while Peers.visits.size < faults.size {
      patrol = start_command("once bank")
      while patrol.wait_for_exit(2s) is none {
        if Peers.is_stalling {
          kill(patrol)
          Peers.is_stalling = false
        }
      }
    }

    var model = Model {}
    for at, paths in Peers.visits { expect paths == model.visit(faults.get(at) else Fault.fine) }
    expect report().contains("ann: NOT CLEANED UP") == model.is_owed
  })
}
