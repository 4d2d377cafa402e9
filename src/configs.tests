// The configs that tests give the patrol: example/patrol.json, a small one, and edits of either.
import server/scenarios { peer_address }

const example_file: [u8] = embed "../example/patrol.json"

pub fn replace_first(text: Str, original: Str, replacement: Str) -> Text {
  (before, some(after)) = text.cut_text(original) else panic("the config lacks that text")
  before + replacement + after
}

pub fn example() -> Text {
  text = example_file.utf8() else panic("the example is text")
  replace_first(text, "http://127.0.0.1:8642", peer_address("bank"))
}

// The example with only its first journey, and only the first `user_count` users suited to it.
pub fn language_only(user_count: Int) -> Text {
  (first, _) = example().cut_text(",\n    \{\n      \"name\": \"balance\"")
  var text = replace_first("{first}]\}", `"needs": ["online"]`, `"needs": ["chosen"]`)
  for _ in 0..user_count { text = replace_first(text, `["online"`, `["chosen"`) }
  text
}

// Both journeys want cy, and the fake bank checks that they never share it or find it changed.
pub fn one_user_for_both() -> Text {
  replace_first(example(), `"needs": ["online"]`, `"needs": ["mobile"]`)
}

// The example with other journeys, each written as JSON.
pub fn with_journeys(journeys: [Text]) -> Text {
  (settings, _) = example().cut_text(`"journeys"`)
  "{settings}\"journeys\": [{journeys.join(", ")}]\}"
}

// A journey that only signs in, unless `script` has more of its keys.
pub fn journey(name: Str, period: Str = "1m", needs: Str? = none, script: Str? = none) -> Text {
  var keys = "\"name\": \"{name}\", \"every\": \"{period}\""
  if needs is some(tag) { keys += ", \"needs\": [\"{tag}\"]" }
  if script is some(more) { keys += ", {more}" }
  "\{{keys}\}"
}

// The example with four journeys that only sign in, and share the three users.
pub fn crowded() -> Text {
  with_journeys(["a", "b", "c", "d"].map(name => journey(name)))
}

const small_outline = `
  {"site": "SITE", "lockout_count": 3, "users": [USERS],
   "sign_in": {"submit": {"name": "sign in", "method": "POST", SUBMIT,
     "expect": {"contains": ["Welcome"]}, "spoiled_if": {"wrong password": {"status": 401}}}},
   "journeys": [JOURNEYS]}
  `

// A config whose sign-in is one request. Without a `site`, it's for the test's fake.
pub fn small(
  journeys: [Text],
  users: [Str] = ["ann"],
  site: Str? = none,
  submit: Str = `"path": "/login", "form": {"user": "{{user}}", "password": "{{password}}"}`,
) -> Text {
  small_outline
    .replace("SITE", site else peer_address("bank"))
    .replace("USERS", users.map(user => "\{\"name\": \"{user}\"\}").join(", "))
    .replace("SUBMIT", submit)
    .replace("JOURNEYS", journeys.join(", "))
}

pub fn with_lockout_count(config: Str, count: Int) -> Text {
  replace_first(config, `"lockout_count": 3`, "\"lockout_count\": {count}")
}

pub fn with_setting(config: Str, setting: Str) -> Text {
  replace_first(config, `"users"`, "{setting}, \"users\"")
}

pub fn with_back_off(config: Str, first: Str = "5m", longest: Str = "15m") -> Text {
  with_setting(config, "\"back_off\": \{\"first\": \"{first}\", \"longest\": \"{longest}\"\}")
}

pub fn with_expiry(config: Str, length: Str = "30m") -> Text {
  with_setting(config, "\"failures_expire_after\": \"{length}\"")
}

pub fn with_tries(config: Str, tries: Int) -> Text { with_setting(config, "\"tries\": {tries}") }

pub fn with_own_tries(config: Str, step: Str, tries: Int) -> Text {
  replace_first(config, "\"{step}\"", "\"{step}\", \"tries\": {tries}")
}

// Signing in is one request, and nobody is spoiled if it's refused.
pub fn with_bare_sign_in(config: Str) -> Text {
  config.lines()
    .filter(line => not line.contains("open the sign-in page"))
    .join("\n")
    .replace(`"{{password}}", "csrf": "{{csrf}}"`, `"{{password}}", "csrf": "csrf-guest"`)
    .replace("401", "418")
}

// A 403 for the sign-in page turns the user away, before any password is sent.
pub fn with_barring(config: Str) -> Text {
  barring = `"/login", "spoiled_if": {"barred": {"status": 403}}, "capture"`
  replace_first(config, `"/login", "capture"`, barring)
}

pub fn limited(config: Str, max_uncleaned: Int) -> Text {
  replace_first(config, `"remember"`, "\"max_uncleaned\": {max_uncleaned}, \"remember\"")
}
