// These tests run the real main against sites that could pass `confirm` with the change still
// there.
import server/scenarios { FakeResponse, PeerRequest, Peers, run_command }
import ./bank { with_config }
import ./configs { journey, small }
import ./preferences { Profile, Widget, config_for }

with scenarios

const script = `
  "steps": [{"name": "add", "method": "POST", "path": "/payees", "form": {"name": "PAYEE"}}],
  "cleanup": {
    "undo": [{"name": "remove", "method": "POST", "path": "/remove", "form": {"name": "PAYEE"}}],
    "confirm": [{"name": "list", "path": "/payees",
      "expect": {"contains": ["payees"], "lacks": ["PAYEE"]}}]}
  `

// How the site writes the payee in its list, whatever it's sent.
shared data Payees { listed: List<u8> = [] }

Payees is Peers {
  fn respond(edit self, request: PeerRequest) -> FakeResponse {
    if request.route == ["POST", "login"] { return FakeResponse { body: "Welcome" } }
    FakeResponse { binary_body: concat([`{"payees": ["`, @listed, `"]}`]) }
  }
}

// Each is a payee as the config has it, and as the site does.
const spellings: List<(Text, List<u8>)> = [
  ("Smith & Co", concat([`Smith \u0026 Co`])),
  ("Zoë", concat([`Zo\u00eb`])),
  ("A/B", concat([`A\/B`])),
  (`Zo\u00eb & Co`, concat([`Zo\u00EB \u0026 Co`])),
  ("Zoë", ['Z', 'o', 0xeb]),
]

test "a payee that's still listed isn't taken for removed, however it's written"
    with Peers = Payees {} {
  (payee, listed) = each(spellings)
  with_config(small([journey("payee", script: script.replace("PAYEE", payee))]), () => {
    Peers.listed = listed
    run = run_command("once bank")
    expect run.exit_code == 1 and run.stdout.contains(`SITE FAILURE as ann, at "list"`)
    expect run.stdout.contains("ann: NOT CLEANED UP")

    Peers.listed = []
    expect run_command("once bank").exit_code == 0
  })
}

const redirected = `ann: NOT CLEANED UP after alerts, at "read": was redirected to another page`

test "a user isn't called clean on the word of a sign-in page" with Peers = Profile {} {
  with_config(config_for(:text_box), () => {
    Peers.chosen = ["mail"]
    Peers.ignores_undo = true
    Peers.detour = ["/login"]
    Peers.decoy = "Sign in <input name=v value=mail>"
    run = run_command("once bank")
    expect Peers.chosen == ["test"]
    expect run.exit_code == 1 and run.stdout.contains(redirected)

    Peers.ignores_undo = false
    Peers.detour = []
    Peers.decoy = none
    expect run_command("once bank").exit_code == 0 and Peers.chosen == ["mail"]
  })
}

table Location | text: Str           | is_asked_for: Bool {
  same         | "/alerts"           | true
  with_query   | "/alerts?to=/login" | true
  fragment     | "/alerts#top"       | true
  escaped      | "/%61lerts"         | true
  sign_in      | "/login?to=/alerts" | false
  home         | "/"                 | false
  slash        | "/alerts/"          | false
  capitals     | "/Alerts"           | false
  longer       | "/alerts2"          | false
}

type Detour = List<Location> where it.size <= 3
type Redirect = Int where it is 301 | 302 | 303 | 307 | 308

test "wherever redirects lead, only the page that confirm asked for can show a user to be clean" (
  widget: Widget,
  detour: Detour,
  status: Redirect,
  ignores_undo: Bool,
) with Peers = Profile {} {
  set_time_limit(120s)
  with_config(config_for(widget), () => {
    Peers.widget = widget
    Peers.chosen = ["mail"]
    Peers.ignores_undo = ignores_undo
    Peers.detour = detour.map(location => copy location.text)
    Peers.detour_status = status
    ends_elsewhere = detour.last() is some(last) and not last.is_asked_for
    if ends_elsewhere { Peers.decoy = Peers.page() }

    report = run_command("once bank").stdout
    expect report.contains("ann: ready\n") == (Peers.chosen == ["mail"] and not ends_elsewhere)
    expect report.contains(redirected) == ends_elsewhere
  })
}
