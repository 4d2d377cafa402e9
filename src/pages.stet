// Checks a response against what a step expects, and finds values in it.
//
// A mismatch is described by the script's own words, and never by the page's or by a filled
// placeholder, since those may hold a token or a customer's details.
import html
import json { Json }
import web
import ./forms
import ./templates { Template, Value, Values }

pub data Page {
  status: u16,
  headers: web.Headers = web.Headers {},
  body: Text,
  is_utf8: Bool = true,
}

pub type Status = u16 where 200 <= it <= 599

// A page passes if it has all of these.
pub data Check is Json {
  status: Status? = none,
  contains: List<Template> = [],
  lacks: List<Template> = [],
  json: Map<Text, Template> = Map(),    // by a path such as accounts.0.name
  fields: Map<Text, Template> = Map(),  // by a form field's name
}

// An error page or a sign-in form can have any status and lack any text, so only a check that
// looks for something shows that the right page came.
pub fn Check.looks_for_content(self) -> Bool {
  @contains.any(wanted => not "{wanted}".is_blank())
    or not @json.is_empty()
    or not @fields.is_empty()
}

pub fn Check.names(self) -> List<Text> {
  (@contains + @lacks + @json.values() + @fields.values()).flat_map(template => template.names())
}

// Describes the first way in which the page differs, or returns none if it passes.
pub fn Check.mismatch(self, page: Page, values: Values) -> Text? {
  if @status is some(status) and page.status != status {
    return "expected status {status}, got {page.status}"
  }

  for wanted in @contains {
    text = wanted.fill(values)
    if text.is_blank() {
      return "\"{wanted}\" is blank, so there's nothing to look for"
    }

    if not page.shows(text) { return "the page lacks \"{wanted}\"" }
  }

  for unwanted in @lacks {
    text = unwanted.fill(values)
    if page.shows(text) { return "the page has \"{unwanted}\"" }
    if not page.is_utf8 and not text.is_ascii() {
      return "the page isn't UTF-8, so it may have \"{unwanted}\""
    }
  }

  for path, wanted in @json {
    found = page.json_value(path) else return "the response has no JSON at {path}"
    if found.as_text() != wanted.fill(values) { return "{path} isn't \"{wanted}\"" }
  }

  for name, wanted in @fields {
    found = forms.field_value(page.body, name) else return "the page has no field {name}"
    if found.as_text() != wanted.fill(values) { return "the field {name} isn't \"{wanted}\"" }
  }

  none
}

// A page may have JSON in its HTML, or HTML in its JSON, whatever its type says.
fn Page.shows(self, text: Str) -> Bool {
  if @body.contains(text) { return true }
  as_html = html.unescape(@body)
  if as_html.contains(text) { return true }
  if not as_html.has('\\') { return false }

  as_json = unescape_json(@body)
  as_json.contains(text)
    or html.unescape(as_json).contains(text)
    or unescape_json(as_html).contains(text)
}

// Decodes JSON's escapes wherever they are, and leaves any other backslash as it is.
fn unescape_json(text: Str) -> Text {
  var plain = "", rest = text
  while rest.find('\\') is some(at) {
    plain.add(rest[..at])
    rest = rest[at..]
    escape = rest.first_bytes(escape_size(rest))
    decoded = json.unquote("\"{escape}\"")
    plain.add(decoded else escape)
    rest = rest[escape.size..]
  }

  plain + rest
}

// A run of \u escapes counts as one, since a character may need two of them.
fn escape_size(text: [u8]) -> Int {
  var size = 0
  while text[size..].starts_with(`\u`)
      and text.slice(size + 2, size + 6)?.parse_digits(16) is not none {
    size += 6
  }

  max(size, 2)
}

// Where in a response a value is found.
pub type Source = json(Text) | field(Text) | header(Text) | between(Text, Text)

pub Source is Json

pub fn Page.find(self, source: Source) -> Value? {
  match source {
    :json(path) => @json_value(path)
    :field(name) => forms.field_value(@body, name)
    :header(name) => Value.text(try @headers.get(name))
    :between(opening, closing) => {
      (_, some(rest)) = @body.cut_text(opening) else return none
      (inside, some(_)) = rest.cut_text(closing) else return none

      // This way of decoding spares a link's `&copy=2`.
      Value.text(if @is_markup() { html.unescape_attribute(inside) } else { inside })
    }
  }
}

// Whether the value has U+FFFD in place of bytes of this page, and so can't be sent back as it was.
pub fn Page.has_garbled(self, value: Value) -> Bool {
  not @is_utf8 and value.in_form().any(text => text.contains("\u{fffd}"))
}

// A page that doesn't give its type is taken for HTML.
fn Page.is_markup(self) -> Bool {
  media_type = (@headers.get("content-type") else "text/html").cut(';').0.trim().lower_ascii()
  media_type.ends_with("html") or media_type.ends_with("xml")
}

fn Page.json_value(self, path: Str) -> Value? {
  document = json.parse(@body) catch _ { return none }
  var node = document.root()
  for key in path.split('.') {
    node = if node.value() is :list(_) { node.item(try key.to_int()) } else { node.at(key) }
  }

  match node.value() {
    :missing => none
    :text(text) => Value.text(text)
    else => Value.json(node.json())
  }
}
