// These tests run the real main against a site whose cleanup is confirmed by `lacks`.
import server/scenarios { FakeResponse, PeerRequest, Peers, run_command }
import ./bank { with_config }
import ./configs { journey, small }

with scenarios, Peers = Payees {}

const script = `
  "steps": [{"name": "add", "method": "POST", "path": "/payees", "form": {"name": "PAYEE"}}],
  "cleanup": {
    "undo": [{"name": "remove", "method": "POST", "path": "/remove", "form": {"name": "PAYEE"}}],
    "confirm": [{"name": "list", "path": "/payees",
      "expect": {"contains": ["payees"], "lacks": ["PAYEE"]}}]}
  `

// How the site writes the payee in its list, whatever it's sent.
shared data Payees { listed: List<u8> = [] }

Payees is Peers {
  fn respond(edit self, request: PeerRequest) -> FakeResponse {
    if request.route == ["POST", "login"] { return FakeResponse { body: "Welcome" } }
    FakeResponse { binary_body: concat([`{"payees": ["`, @listed, `"]}`]) }
  }
}

// Each is a payee as the config has it, and as the site does.
const spellings: List<(Text, List<u8>)> = [
  ("Smith & Co", concat([`Smith \u0026 Co`])),
  ("Zoë", concat([`Zo\u00eb`])),
  ("A/B", concat([`A\/B`])),
  (`Zo\u00eb & Co`, concat([`Zo\u00EB \u0026 Co`])),
  ("Zoë", ['Z', 'o', 0xeb]),
]

test "a payee that's still listed isn't taken for removed, however it's written" {
  (payee, listed) = each(spellings)
  with_config(small([journey("payee", script: script.replace("PAYEE", payee))]), () => {
    Peers.listed = listed
    run = run_command("once bank")
    expect run.exit_code == 1 and run.stdout.contains(`SITE FAILURE as ann, at "list"`)
    expect run.stdout.contains("ann: NOT CLEANED UP")

    Peers.listed = []
    expect run_command("once bank").exit_code == 0
  })
}
