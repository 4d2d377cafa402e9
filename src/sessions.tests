import json
import system { FakeStdout }
import ./templates { Value }

with Stdout = FakeStdout.new()

fn new_session() -> Session {
  site = Site { address: web.site("https://bank.example"), request_timeout: 5s, settle: 30s }
  Session(site, "home", Map.of_pairs([("user", Value.text("a/b c")), ("alerts", Value.unchecked)]))
}

fn reply(status: u16, headers: [(Str, Str)] = [], body: Str = "") -> web.SendResult {
  :response(web.Response { status, headers: web.Headers.of(headers), body: body.bytes })
}

data Visit { session: Session, http: web.FakeHttp, broke: Break? }

fn visit(steps_json: Str, take replies: List<web.SendResult>) -> Visit {
  steps = json.decode<List<Step>>(steps_json)
  var http = web.FakeHttp { replies }, session = new_session(), broke: Break? = none
  with Http = edit http {
    session.run_all(steps, :journey) catch e { broke = e }
  }

  Visit { session, http, broke }
}

test "values and cookies pass from one response into later requests" {
  steps = `
    [{"name":"a","path":"/a/{{user}}","capture":{"t":{"json":"t"},"next":{"header":"link"}}},
    {"name":"b","method":"POST","path":"{{next}}","headers":{"Authorization":"Bearer {{t}}"},
     "form":{"t":"{{t}}","alerts":"{{alerts}}"}}]
    `
  first = reply(200, [("set-cookie", "s=1; Path=/"), ("link", "save?x=1#top")], `{"t":"x&y"}`)
  Visit { http, broke, .. } = visit(steps, [first, reply(204)])

  expect broke is none
  expect http.sent.map(sent => copy sent.url)
    == ["https://bank.example/a/a%2Fb%20c", "https://bank.example/a/save?x=1"]
  expect http.sent[1].header("cookie") == "s=1"
  expect http.sent[1].header("authorization") == "Bearer x&y"
  expect http.sent[1].body == "t=x%26y".bytes
}

const post = `[{"name":"a","method":"POST","path":"/a","json":{"u":"{{user}}"}}]`

test "a redirect is followed with its cookies, and without the body" {
  moved = reply(each(301, 302, 303), [("location", "/"), ("set-cookie", "s=1")])
  Visit { http, broke, .. } = visit(post, [moved, reply(200)])
  expect broke is none and http.sent.size == 2
  expect http.sent[1].method == "GET" and http.sent[1].body.is_empty()
  expect http.sent[1].header("cookie") == "s=1"
}

test "a write is never repeated, and no request leaves the site" {
  moved = each(
    reply(307, [("location", "/b")]),
    reply(308, [("location", "/b")]),
    reply(302, [("location", "https://bank.example.evil.example/")]),
    reply(302, [("location", "//evil.example/")]),
    reply(302, [("location", "http://bank.example/")]),
    reply(302),
  )
  Visit { http, broke, .. } = visit(post, [moved, reply(200)])
  expect broke is not none and http.sent.size == 1
}

test "a redirect can be expected, and a loop of them ends" {
  moved = reply(302, [("location", "/a")])
  expect visit(`[{"name":"a","path":"/a","expect":{"status":302}}]`, [moved]).broke is none
  expect visit(post, List.filled(30, moved)).broke?.reason == "too many redirects"
}

test "the first broken step ends the script" {
  steps = `
    [{"name":"a","path":"/a","spoiled_if":{"frozen":{"contains":["ice"]}},"capture":{"t":{"field":"t"}}},
    {"name":"b","path":"/b"}]
    `
  expect visit(steps, [reply(500)]).broke == Break { step: "a", reason: "got status 500" }
  expect visit(steps, [:timed_out]).broke == Break { step: "a", reason: "no answer in time" }
  expect visit(steps, [reply(200)]).broke == Break { step: "a", reason: "found no value for t" }
  expect visit(steps, [reply(403, body: "ice")]).broke
    == Break { step: "a", reason: "frozen", is_spoiled: true }
}

test "a write that may still take effect leaves the session unsettled" {
  doubtful =
    each(reply(202), reply(504), web.SendResult.timed_out, web.SendResult.lost(:no_response))
  expect visit(post, [doubtful]).session.is_unsettled
  expect not visit(`[{"name":"a","path":"/a"}]`, [doubtful]).session.is_unsettled
  expect not visit(post, [each(reply(200), reply(401))]).session.is_unsettled
}

test "just the statuses that leave a write in doubt unsettle the session" {
  for status in 200..=599 {
    is_doubtful = status is 202 | 408 | 499 or status >= 500
    expect visit(post, [reply(u16(status))]).session.is_unsettled == is_doubtful
  }
}

test "a GET that changes something is a write, and so is a POST that says that it doesn't" {
  step = each(
    `[{"name":"a","path":"/a","changes":true}]`,
    `[{"name":"a","method":"POST","path":"/a","changes":false}]`,
  )
  expect visit(step, [:timed_out]).session.is_unsettled
}

test "a secret goes in the body, and the session doesn't keep it" {
  step = json.decode<Step>(`{"name":"a","method":"POST","path":"/a","form":{"p":"{{password}}"}}`)
  var http = web.FakeHttp { replies: [reply(200)] }, session = new_session()
  with Http = edit http {
    session.run_once(step, secrets: Map.of_pairs([("password", Value.text("hunter2"))]))
  }

  expect http.sent[0].body == "p=hunter2".bytes
  expect session.values == new_session().values
}

table Piece | text: Str {
  https     | "https:"
  http      | "http:"
  slash     | "/"
  slashes   | "//"
  backslash | "\\"
  bank      | "bank.example"
  origin    | "https://bank.example"
  evil      | "evil.example"
  at        | "@"
  dot       | "."
  port      | ":8443"
  query     | "?"
  fragment  | "#"
  escape    | "%2f"
  tab       | "\t"
}

type Pieces = List<Piece> where it.size <= 6

test "no link or redirect leads a request away from the site" (pieces: Pieces, is_redirect: Bool) {
  steps = `
    [{"name":"a","path":"/a","capture":{"next":{"header":"location"}}},
    {"name":"b","method":"POST","path":"{{next}}","form":{"u":"{{user}}"}}]
    `
  address = pieces.map(piece => piece.text).join("")
  first = reply(if is_redirect { 302 } else { 200 }, [("location", address), ("set-cookie", "s=1")])
  for sent in visit(steps, [first, reply(200)]).http.sent {
    expect sent.url.starts_with("https://bank.example/")
  }
}

// Captures a value from the page, and returns the form that sends it back.
fn sent_back(source: Str, take page: web.SendResult) -> Text {
  steps = `
    [{"name":"a","path":"/a","capture":{"v":SOURCE}},
    {"name":"b","method":"POST","path":"/b","form":{"v":"{{v}}"}}]
    `
  visit(steps.replace("SOURCE", source), [page, reply(200)]).http.sent[1].body.utf8_lossy()
}

fn field_sent_back(page: Str) -> Text { sent_back(`{"field":"v"}`, reply(200, body: page)) }

test "a field is sent back with all the values that a browser would submit" {
  box = `<input type=checkbox name=v checked`
  expect field_sent_back("{box} value=mail>{box} value=sms>") == "v=mail&v=sms"
  expect field_sent_back("{box} value=true><input type=hidden name=v value=false>")
    == "v=true&v=false"
  expect field_sent_back(`<select name=v multiple><option selected>a<option selected>b</select>`)
    == "v=a&v=b"
  expect field_sent_back(`<select name=v multiple><option>a<option>b</select>`) == ""
}

test "text from an HTML page is sent back as the page shows it" {
  page = reply(200, [("content-type", "text/html")], "<b>O&#39;Neil &amp; Co</b>")
  expect url.find_param(sent_back(`{"between":["<b>","</b>"]}`, page), "v") == "O'Neil & Co"
}

test "a value that isn't UTF-8 isn't sent back garbled" {
  steps = `[{"name":"a","path":"/a","capture":{"v":{"field":"v"}}}]`
  page = web.Response { status: 200, body: concat(["<input name=v value=Zo", [u8(0xeb)], ">"]) }
  expect visit(steps, [:response(page)]).broke?.reason == "the value for v isn't UTF-8"
}

test "a null isn't sent in a form as the word null" {
  expect sent_back(`{"json":"v"}`, reply(200, body: `{"v":null}`)) == "v="
}

test "a write isn't sent with a blank id in its path" {
  steps = `
    [{"name":"a","path":"/a","capture":{"id":{"json":"id"}}},
    {"name":"b","method":"DELETE","path":"/payees/{{id}}"}]
    `
  Visit { http, broke, .. } = visit(steps, [reply(200, body: `{"id":""}`), reply(200)])
  expect broke == Break { step: "b", reason: "id is blank" } and http.sent.size == 1
}

table Spot    | path: Str                | needs_value: Bool {
  at_end      | `/a/{{v}}`               | true
  in_middle   | `/a/{{v}}/b`             | true
  in_segment  | `/a/b-{{v}}`             | true
  second      | `/{{user}}/{{v}}`        | true
  before_mark | `/a/{{v}}?b={{alerts}}`  | true
  in_query    | `/a?b={{v}}`             | false
  far_in      | `/a?b={{user}}&c=/{{v}}` | false
  as_link     | `{{v}}`                  | false
}

table Captured | value: Value | is_blank: Bool {
  empty        | :text("")    | true
  spaces       | :text("  ")  | true
  unticked     | :unchecked   | true
  zero         | :json("0")   | false
  word         | :text("b")   | false
  mark         | :text("?")   | false
}

test "a request is sent just if no value that says where it goes is blank" {
  (spot, captured) = (each(Spot.all), each(Captured.all))
  step = json.decode<Step>(
    `{"name":"a","method":"METHOD","path":"PATH"}`
      .replace("PATH", spot.path)
      .replace("METHOD", each("GET", "DELETE"))
  )
  var http = web.FakeHttp { replies: [reply(200)] }, session = new_session(), broke: Break? = none
  session.values["v"] = captured.value
  with Http = edit http {
    session.run(step, :journey) catch e { broke = e }
  }

  if spot.needs_value and captured.is_blank {
    expect broke == Break { step: "a", reason: "v is blank" } and http.sent.is_empty()
  } else {
    expect broke is none and http.sent.size == 1
  }
}

const twice = `[{"name":"a","path":"/a","tries":2,"spoiled_if":{"frozen":{"contains":["ice"]}}}]`

test "just a 502, a 503 or a 504 has a step sent again, unless the user is at fault" {
  for status in 200..=599 {
    expected = if status is 502 | 503 | 504 { 2 } else { 1 }
    expect visit(twice, [reply(u16(status)), reply(200)]).http.sent.size == expected
    expect visit(twice, [reply(u16(status), body: "ice"), reply(200)]).http.sent.size == 1
  }
}

table Mishap    | outcome: web.SendResult             | is_blip: Bool {
  not_listening | :not_sent(:refused(:not_listening)) | true
  no_name       | :not_sent(:refused(:lookup_failed)) | true
  slow_to_open  | :not_sent(:timed_out)               | true
  shut_out      | :not_sent(:peer_closed)             | true
  hung_up       | :lost(:no_response)                 | true
  silent        | :timed_out                          | true
  cut_off       | :truncated(200, :ended_early)       | true
  stalled       | :truncated(200, :timed_out)         | true
  huge_error    | :too_large(503, :body)              | true
  huge          | :too_large(200, :body)              | false
  damaged       | :truncated(200, :bad_gzip)          | false
  badly_framed  | :truncated(200, :bad_framing)       | false
  no_cipher     | :not_sent(:tls_mismatch)            | false
  invalid       | :invalid("a header")                | false
}

test "a step is sent again for trouble with the connection, in its own request or a redirect" {
  mishap = each(Mishap.all)
  redirects = List.filled(each(0, 1), reply(302, [("location", "/b")]))
  Visit { http, broke, .. } = visit(twice, redirects + [mishap.outcome, reply(200)])
  expect (broke is none) == mishap.is_blip
  expect http.sent[redirects.size + 1..].map(sent => copy sent.url)
    == if mishap.is_blip { ["https://bank.example/a"] } else { [] }
}

test "a step breaks with its last try's reason" {
  expect visit(twice, [:timed_out, reply(502), reply(200)]).broke?.reason == "got status 502"
  expect visit(twice, [reply(503), reply(403, body: "ice")]).broke
    == Break { step: "a", reason: "frozen", is_spoiled: true }
}

test "a 503 that passes its step is no blip, and isn't held against the next step" {
  steps = `
    [{"name":"a","path":"/a","tries":2,"expect":{"status":503}},
    {"name":"b","path":"/{{alerts}}/b","tries":2}]
    `
  start = Clock.monotonic()
  Visit { http, broke, .. } = visit(steps, [reply(503), reply(503)])
  expect http.sent.size == 1 and broke?.reason == "alerts is blank"
  expect Clock.monotonic() - start < 1s
}

test "a further try follows the same link with the same values, and has the newest cookies" {
  steps = `
    [{"name":"a","path":"/list/a","capture":{"next":{"header":"link"}}},
    {"name":"b","path":"{{next}}","tries":2,"expect":{"status":503},
     "capture":{"next":{"header":"link"},"t":{"json":"t"}}}]
    `
  moved = reply(302, [("location", "/down/now"), ("set-cookie", "s=1; Path=/")])
  replies = [reply(200, [("link", "more/b")]), moved, reply(503, [("link", "/other")])]
  sent = visit(steps, replies).http.sent
  expect sent.size == 4 and sent[3].url == "https://bank.example/list/more/b"
  expect sent[3].header("cookie") == "s=1"
}

table Kind     | keys: Str                         | changes: Bool {
  get          | `"method":"GET"`                  | false
  changing_get | `"changes":true`                  | true
  post         | `"method":"POST"`                 | true
  reading_post | `"method":"POST","changes":false` | false
}

test "a step has its own tries, or else the config's if that covers it, or else one" {
  (kind, stage, own) = (each(Kind.all), each(Stage.all), each(none, some(1), some(5)))
  keys = if own is some(tries) { "{kind.keys},\"tries\":{tries}" } else { copy kind.keys }
  step = json.decode<Step>(`{"name":"a","path":"/a",KEYS}`.replace("KEYS", keys))
  var http = web.FakeHttp { replies: List.filled(9, reply(503)) }, session = new_session()
  session.site.tries = 3
  with Http = edit http {
    expect session.run(step, stage) fails Break { reason: "got status 503", .. }
  }

  is_covered = not kind.changes or stage is :sign_in | :sign_out
  expect http.sent.size == (own else if is_covered { 3 } else { 1 })
}

test "a confirm step is sent again if it's redirected to a 503, and still has to stay on its page" {
  step = json.decode<Step>(`{"name":"a","path":"/a","tries":3}`)
  moved = reply(302, [("location", "/b")])
  var http = web.FakeHttp { replies: [moved, reply(503), moved, reply(200)] }
  var session = new_session()
  with Http = edit http {
    expect session.run(step, :confirm) fails Break { reason: "was redirected to another page", .. }
  }

  expect http.sent.size == 4
}
