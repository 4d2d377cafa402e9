fn mismatch(check_json: Str, body: Str) -> Text? {
  values: Values = Map.of_pairs([("name", Value.text("O'Neil"))])
  json.decode<Check>(check_json).mismatch(Page { status: 200, body }, values)
}

test "a page passes if it has all that the check asks" {
  expect mismatch(`{"status":200,"contains":["Hi {{name}}"],"lacks":["Error"]}`, "Hi O&#39;Neil")
    is none
  expect mismatch(`{"json":{"a.1.b":"{{name}}","on":"true"}}`, `{"a":[0,{"b":"O'Neil"}],"on":true}`)
    is none
  expect mismatch(`{"fields":{"who":"{{name}}"}}`, `<input name=who value="O'Neil">`) is none
}

test "a mismatch is described without any value" {
  expect mismatch(`{"status":302,"contains":["x"]}`, "") == "expected status 302, got 200"
  expect mismatch(`{"contains":["Hi {{name}}"]}`, "Hi") == `the page lacks "Hi {{name}}"`
  expect mismatch(`{"lacks":["{{name}}"]}`, "O'Neil") == `the page has "{{name}}"`
  expect mismatch(`{"json":{"a":"{{name}}"}}`, `{"a":"Bo"}`) == `a isn't "{{name}}"`
  expect mismatch(`{"json":{"a":""}}`, each("<html>", "\{}", "[1]"))
    == "the response has no JSON at a"
  expect mismatch(`{"fields":{"a":"x"}}`, "<input name=a>") == `the field a isn't "x"`
  expect mismatch(`{"fields":{"a":""}}`, "") == "the page has no field a"
}

test "no check that may confirm a sign-in or a cleanup passes a blank page" {
  texts = ["", " ", "a", `{{v}}`, ` {{v}}{{v}}`, `a{{v}}`]
  shape =
    each(`{"contains":["T"]}`, `{"json":{"a":"T"}}`, `{"fields":{"a":"T"}}`, `{"lacks":["T"]}`)
  check = json.decode<Check>(shape.replace("T", each(texts)))
  values: Values = Map.of_pairs([("v", each(Value.text(""), Value.text(" "), Value.unchecked))])
  if check.looks_for_content() {
    expect check.mismatch(Page { status: 200, body: "    " }, values) is not none
  }
}

test "values are found in JSON, headers and text" {
  page = Page {
    status: 200,
    headers: web.Headers.of([("X-Token", "t1")]),
    body: `{"list":[1.50,null],"7":"seven"}`,
  }

  expect page.find(:json("list.0")) == :json("1.50")
  expect page.find(:json("list.1")) == :json("null")
  expect page.find(:json("7")) == :text("seven")
  expect page.find(:json(each("list.2", "list.-1", "list.x", "7.0", ""))) is none
  expect page.find(:header("x-token")) == :text("t1")
  expect page.find(:between("[", ",")) == :text("1.50")
  expect page.find(:between("]", "[")) is none
}

fn between_quotes(media_type: Str, body: Str) -> Value? {
  headers = web.Headers.of([("content-type", media_type)])
  Page { status: 200, headers, body }.find(:between("'", "'"))
}

test "character references are only decoded in HTML and XML" {
  link = "'/a?b=1&amp;c=2&copy=3'"
  expect between_quotes(each("Text/HTML; charset=utf-8", "application/xml"), link)
    == :text("/a?b=1&c=2&copy=3")
  expect between_quotes(each("text/plain", "application/json"), link)
    == :text("/a?b=1&amp;c=2&copy=3")
}

test "no body makes a search panic" (body: Text, name: Text) {
  page = Page { status: 200, body }
  _ = page.find(each(Source.json(name), Source.field(name), Source.between(name, name)))
}

// The ways in which JSON may write a character.
type Escape = least | lower_hex | upper_hex | slash

fn in_json(c: Char, escape: Escape) -> Text {
  code = Int(c)
  units: List<Int> = if code < 0x10000 {
    [code]
  } else {
    [0xd800 + (code - 0x10000) / 1024, 0xdc00 + code % 1024]
  }

  match escape {
    :slash if c == '/' => `\/`
    :least | :slash => json.quote("{c}").slice(1, json.quote("{c}").size - 1) else panic("quoted")
    :lower_hex => units.map(unit => "\\u{unit.hex(4)}").join("")
    :upper_hex => units.map(unit => "\\u{unit.hex(4).upper_ascii()}").join("")
  }
}

fn in_html(text: Str) -> Text { text.replace("&", "&amp;").replace(`"`, "&quot;") }

type Carrier = bare_json | in_script | in_attribute | html_in_json

fn page_with(text: Str, escapes: [Escape], carrier: Carrier) -> Text {
  var string = ""
  for at, c in (if carrier is :html_in_json { in_html(text) } else { copy text }).char_list() {
    string.add(in_json(c, escapes[at % escapes.size]))
  }

  document = "\{\"names\": [\"{string}\"]\}"
  match carrier {
    :bare_json | :html_in_json => document
    :in_script => "<p>C:\\users\\</p><script>show({document})</script>"
    :in_attribute => "<div data-props=\"{in_html(document)}\">"
  }
}

// Whether a check with just this key passes, for a text that's filled in.
fn passes(key: Str, text: Str, page: Page) -> Bool {
  check = json.decode<Check>(`{"KEY": ["{{v}}"]}`.replace("KEY", key))
  check.mismatch(page, Map.of_pairs([("v", Value.text(text))])) is none
}

type Escapes = List<Escape> where 1 <= it.size <= 5

test "text is found as it reads and as it's written, however JSON escapes it" (
  drawn: Text,
  escapes: Escapes,
  carrier: Carrier,
) {
  text = each("a{drawn}", "A/B & \"Zoë\" 😀\n\\u0026 {drawn}")
  page = Page { status: 200, body: page_with(text, escapes, carrier) }
  for wanted in [text, copy page.body] {
    expect passes("contains", wanted, page) and not passes("lacks", wanted, page)
  }

  expect passes("lacks", "{text}?", page) and not passes("contains", "{text}?", page)
}

test "a page that isn't UTF-8 can only be seen to lack ASCII text" (drawn: Text, is_utf8: Bool) {
  text = "absent {drawn}"
  page = Page { status: 200, body: "Zo\u{fffd}", is_utf8 }
  expect passes("lacks", text, page) == (is_utf8 or text.is_ascii())
}

test "a backslash that JSON has escaped doesn't start an escape" {
  expect passes("lacks", "A&B", Page { status: 200, body: `["A\\u0026B"]` })
}

test "text is still found among escapes that are broken" {
  junk = each(`\`, `\u`, `\u00`, `\u00zz`, `\ud83d`, `\ë`, `\u0ëë`, `\x`)
  page = Page { status: 200, body: junk + ` "Zo\u00eb" ` + junk }
  expect passes("contains", "Zoë", page) and passes("lacks", "Zoe", page)
}
