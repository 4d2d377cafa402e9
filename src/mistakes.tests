// These tests run the real main's check on small configs.
import server/scenarios { CommandResult, run_command, write_file }
import ./bank { with_config }
import ./configs { journey, small }

with scenarios

const by_form = `"path": "/login", "form": {"user": "{{user}}", "pw": "{{password}}"}`
const by_json = `
  "path": "/api", "json": {"op": "login", "args": {"name": "{{user}}", "secret": "{{password}}"}}
  `

fn config_with(submit: Str, script: Str) -> Text {
  small([journey("home", script: script)], ["ann", "bob"], "https://bank.example", submit)
}

fn expect_accepted(text: Str) {
  with_config(text, () => {
    expect run_command("check bank")
      == CommandResult { stdout: "1 journey and 2 users, with no mistakes\n" }
  })
}

fn expect_refused_by_every_command(text: Str, step: Str) {
  with_config(text, () => {
    for command in ["check bank", "once bank", "run bank", "report bank", "restore bank ann"] {
      run = run_command(command)
      expect run.exit_code == 2 and run.stdout.is_empty() and run.stderr.contains("step {step}:")
    }
  })
}

test "check names a user who has no password" {
  with_config(config_with(by_form, `"steps": [{"name": "open", "path": "/home"}]`), () => {
    write_file("bank/passwords.json", `{"ann": "ann-pw"}`)
    expect run_command("check bank")
      == CommandResult { exit_code: 2, stderr: "patrol: passwords.json has none for bob\n" }
  })
}

fn mistype(request: Str) -> Text {
  `{"name": "mistype", "method": "POST", "changes": false, REQUEST, "expect": {"status": 401}}`.replace(
    "REQUEST",
    request,
  )
}

test "a step that tries a wrong password is refused" {
  (submit, request) = each(
    (by_form, `"path": "/login", "form": {"user": "bob", "pw": "nope"}`),
    (by_form, `"path": "/Login/?retry=1", "form": {"user": "bob", "pw": "nope"}`),
    (by_json, `"path": "/api", "json": {"op": "login", "args": {"name": "bob", "secret": "nope"}}`),
  )
  expect_refused_by_every_command(config_with(submit, "\"steps\": [{mistype(request)}]"), "mistype")
}

test "a site with one endpoint can still be asked for other things" {
  balance = `
    "steps": [{"name": "balance", "method": "POST", "path": "/api", "changes": false,
      "json": {"op": "balance", "args": {"name": "savings"}}}]
    `
  expect_accepted(config_with(by_json, balance))
}

table Submit  | request: Str {
  form        | by_form
  nested_json | `"path": "/Login/?a=1", "json": {"u": "{{user}}", "a": [{"pw": "{{password}}"}]}`
  two_fields  | `"path": "/login", "form": {"u": "{{user}}", "p": "{{password}}", "pw": "{{password}}"}`
}

// Where STEP is, outside sign_in.
table Place | script: Str {
  journey   | `"steps": [STEP]`
  undo      | `"steps": [CHANGE], "cleanup": {"undo": [STEP], "confirm": [READ]}`
  confirm   | `"steps": [CHANGE], "cleanup": {"undo": [CHANGE], "confirm": [STEP]}`
  sign_out  | `"steps": []}], "sign_out": [STEP, {"name": "leave", "path": "/out"`
}

fn Place.script_with(self, step: Str) -> Text {
  @script
    .replace("STEP", step)
    .replace("CHANGE", `{"name": "change", "method": "POST", "path": "/a"}`)
    .replace("READ", `{"name": "read", "path": "/a", "expect": {"contains": ["a"]}}`)
}

table Target | path: Str       | is_submits: Bool {
  same       | "/login"        | true
  capitals   | "/LOGIN"        | true
  slash      | "/login/"       | true
  query      | "/login/?to=/a" | true
  fragment   | "/login#top"    | true
  escaped    | "/l%6Fgin"      | true
  padded     | "/login "       | true
  longer     | "/logins"       | false
  below      | "/login/help"   | false
  in_query   | "/?to=/login"   | false
}

table Body    | text: Str                                     | signs_in: Bool {
  own_name    | `"form": {"u": "{{user}}@bank"}`              | true
  nested_name | `"json": [{"u": ["{{user}}"]}]`               | true
  form        | `"form": {"u": "bob", "pw": ""}`              | true
  json        | `"json": {"pw": 1234}`                        | true
  nested      | `"json": {"a": [1, {"b": {"pw": ["nope"]}}]}` | true
  longer_name | `"form": {"pwd": "a"}`                        | false
  as_value    | `"json": {"a": ["pw"], "u": "pw"}`            | false
  no_body     | `"headers": {"pw": "{{user}}"}`               | false
}

test "a step is refused just if it sends a user or a password to where submit does" {
  set_time_limit(120s)
  (submit, place) = (each(Submit.all), each(Place.all))
  with_config(
    "",
    () => for target in Target.all {
      for body in Body.all {
        step = mistype("\"path\": \"{target.path}\", {body.text}")
          .replace(`"status": 401`, `"contains": ["no"]`)
        write_file("bank/patrol.json", config_with(submit.request, place.script_with(step)))
        run = run_command("check bank")
        is_sign_in = target.is_submits and body.signs_in
        expect run.exit_code == if is_sign_in { 2 } else { 0 }
        expect run.stderr.contains("step mistype: this looks like a sign-in") == is_sign_in
      }
    },
  )
}

fn config_confirming(texts: Str) -> Text {
  script = `
    "steps": [
      {"name": "open", "path": "/prefs", "capture": {"lang": {"field": "lang"}}},
      {"name": "choose", "method": "POST", "path": "/prefs", "form": {"lang": "cy"}}],
    "cleanup": {"remember": ["lang"],
      "undo": [{"name": "put back", "method": "POST", "path": "/prefs", "form": {"lang": "{{lang}}"}}],
      "confirm": [{"name": "reread", "path": "/prefs", "expect": {"contains": [TEXTS]}}]}
    `
  config_with(by_form, script.replace("TEXTS", texts))
}

test "confirm can't look for a remembered value with nothing around it" {
  expect_refused_by_every_command(config_confirming(`"Preferences", "{{lang}}"`), "reread")
}

test "confirm can look for the user's name, and for a remembered value in its place" {
  expect_accepted(config_confirming(`"{{user}}", "Language: {{lang}}."`))
}

table Wanted  | text: Str              | is_bare: Bool {
  remembered  | `"{{lang}}"`           | true
  after_text  | `"Language: {{lang}}"` | false
  before_text | `"{{lang}}</b>"`       | false
  users_own   | `"{{user}}"`           | false
  just_text   | `"lang"`               | false
}

test "confirm is refused just if one of its texts is only a remembered value" {
  wanted = [each(Wanted.all), each(Wanted.all)]
  text = config_confirming(wanted.map(one => one.text).join(", "))
  if wanted.any(one => one.is_bare) {
    expect_refused_by_every_command(text, "reread")
  } else {
    expect_accepted(text)
  }
}

fn config_at(site: Str, allow_http: Bool? = none) -> Text {
  setting = if allow_http is some(allowed) { ", \"allow_http\": {allowed}" } else { "" }
  config_with(by_form, `"steps": [{"name": "open", "path": "/home"}]`)
    .replace(`"https://bank.example"`, "\"{site}\"{setting}")
}

fn expect_refused_as_unencrypted(text: Str) {
  with_config(
    text,
    () => for command in ["check bank", "once bank", "run bank"] {
      run = run_command(command)
      expect run.exit_code == 2 and run.stdout.is_empty() and run.stderr.contains("allow_http")
    },
  )
}

test "passwords don't cross the network unencrypted, unless the config allows that" {
  expect_refused_as_unencrypted(config_at("http://bank.example"))
  expect_accepted(config_at("http://bank.example", allow_http: true))
}

table Host     | text: Str           | is_this_machine: Bool {
  by_name      | "localhost"         | true
  capitals     | "LocalHost"         | true
  usual        | "127.0.0.1"         | true
  lowest       | "127.0.0.0"         | true
  highest      | "127.255.255.255"   | true
  ipv6         | "[::1]"             | true
  ipv6_in_full | "[0:0:0:0:0:0:0:1]" | true
  bank         | "bank.example"      | false
  like_address | "127.0.0.1.example" | false
  like_name    | "localhost.example" | false
  below_name   | "bank.localhost"    | false
  in_dns       | "localhost."        | false
  like_number  | "-.4"               | false
  just_under   | "126.255.255.255"   | false
  just_over    | "128.0.0.0"         | false
  private      | "10.0.0.1"          | false
  other_ipv6   | "[::2]"             | false
  tunneled     | "[2002:7f00:1::]"   | false
}

test "a site is accepted just if it's encrypted, on this machine or allowed" {
  set_time_limit(120s)
  (scheme, host) = (each("http", "HTTP", "https"), each(Host.all))
  allow_http = each(none, some(false), some(true))
  text = config_at("{scheme}://{host.text}{each("", ":8642")}", allow_http)
  if scheme == "https" or host.is_this_machine or allow_http == true {
    expect_accepted(text)
  } else {
    expect_refused_as_unencrypted(text)
  }
}
