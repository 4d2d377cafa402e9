// The site that the patrol talks to, and the rules about its addresses.
import addr
import url
import web
import ./scripts { Tries }

pub data Site { address: web.Site, request_timeout: Duration, settle: Duration, tries: Tries = 1 }

pub fn Site.origin(self) -> Text {
  home = @address.address_of("/") else panic("a site has an address")
  home.trim_suffix("/")
}

// Whether its requests would cross a network unencrypted.
pub fn Site.is_exposed(self) -> Bool {
  destination = @address.destination() else return true
  not destination.tls and not is_this_machine(destination.host)
}

// An address's `scope` won't do, since that takes a tunnel to 127.0.0.1 for loopback too.
fn is_this_machine(host: Str) -> Bool {
  match addr.parse(host) {
    some(:v4(bits)) => bits >> 24 == 127
    some(:v6(high, low)) => high == 0 and low == 1
    none => host.equals_no_case_ascii("localhost")
  }
}

pub fn is_same_path(address: Str, other: Str) -> Bool { segments(address) == segments(other) }

// A site may escape other characters than the patrol does.
fn segments(address: Str) -> List<Text> {
  parts = url.parse(address) else panic("a request was sent to this address")
  parts.path.trim_prefix("/").split('/').map(segment => segment.percent_decode() else segment)
}
