// Reads the fields of a page's HTML forms.
import html
import ./templates { Value }

// A browser submits only one of the radio buttons or buttons that share a name.
type Kind = hidden | exclusive | plain

data Entry { kind: Kind, value: Text }

// Returns what a browser would submit under this name, from the last form that has such a field.
// Disabled controls only count if the page has no enabled one with the name.
pub fn field_value(page: Str, name: Str) -> Value? {
  var entries: List<Entry>? = none, is_new_form = true, tokens = html.tokenizer(page)
  var fieldsets = Fieldsets {}, has_enabled = false
  while next_token(edit tokens) is some(token) {
    fieldsets.follow(token)
    if token is :end("form") { is_new_form = true }
    :start(tag) = token else continue
    if tag.name == "form" { is_new_form = true }
    if tag.get("name") != name or tag.name is not ("input" | "select" | "textarea") { continue }

    if is_disabled(tag) or fieldsets.are_disabling() {
      if has_enabled { continue }
    } else if not has_enabled {
      has_enabled = true
      entries = none
    }

    added = read_control(tag, edit tokens) else continue
    var kept = if is_new_form { List<Entry>() } else { entries.take() else [] }
    if added is [Entry { kind: :exclusive, .. }] {
      kept.retain(entry => entry.kind is not :exclusive)
    }

    kept.append(added)
    entries = kept
    is_new_form = false
  }

  value_of(try entries)
}

// Passes over templates, with all that's in them.
fn next_token(edit tokens: html.Tokenizer) -> html.Token? {
  var depth = 0
  loop {
    token = try tokens.next()
    match token {
      // Only in SVG and MathML does a final slash close an element.
      :start(tag) if tag.name == "template" and not (tag.foreign and tag.is_self_closing) =>
        depth += 1
      :end("template") if depth > 0 => depth -= 1
      else => if depth == 0 { return token }
    }
  }
}

fn is_disabled(tag: html.Tag) -> Bool { tag.get("disabled") is not none }

// A fieldset doesn't disable the legend that it starts with, though an outer one does.
type Place = start | legend | body
data Fieldset { is_disabled: Bool, is_outer_disabling: Bool, place: Place = :start }

// The ones that are open, outermost first.
data Fieldsets { open: List<Fieldset> = [] }

fn Fieldsets.follow(edit self, token: html.Token) {
  if edit @open.last() is some(inner) {
    match (inner.place, token) {
      (:start, :start(tag)) => inner.place = if tag.name == "legend" { :legend } else { :body }
      (:legend, :end("legend")) => inner.place = :body
      else => {}
    }
  }

  if token is :end("fieldset") { _ = @open.pop() }
  if token is :start(tag) and tag.name == "fieldset" {
    @open.push(Fieldset { is_disabled: is_disabled(tag), is_outer_disabling: @are_disabling() })
  }
}

fn Fieldsets.are_disabling(self) -> Bool {
  inner = @open.last() else return false
  inner.is_outer_disabling or (inner.is_disabled and inner.place is not :legend)
}

fn value_of(entries: [Entry]) -> Value {
  if entries.is_empty() { return :unchecked }
  if entries is [only] { return Value.text(only.value) }

  // A hidden field beside a checkbox only stands in for it while it's off.
  var shown = entries.filter(entry => entry.kind is not :hidden)
  if shown.is_empty() {
    shown = entries
    shown.dedup()
  }

  :several(shown.map(entry => copy entry.value).join(","), entries.map(entry => copy entry.value))
}

// Returns none if the tag doesn't start a form control.
fn read_control(tag: html.Tag, edit tokens: html.Tokenizer) -> List<Entry>? {
  match tag.name {
    "input" => input_entries(tag)
    "select" => (try selected_options(tag, edit tokens)).map(value => Entry { kind: :plain, value })
    "textarea" => some([Entry { kind: :plain, value: textarea_value(edit tokens) }])
    else => none
  }
}

fn input_entries(input: html.Tag) -> List<Entry> {
  input_type = (input.get("type") else "text").lower_ascii()
  is_switch = input_type is "checkbox" | "radio"
  if is_switch and input.get("checked") is none { return [] }

  kind: Kind = match input_type {
    "hidden" => :hidden
    "radio" | "submit" | "image" | "button" | "reset" => :exclusive
    else => :plain
  }

  [Entry { kind, value: input.get("value") else if is_switch { "on" } else { "" } }]
}

data Choice { value: Text?, label: Text = "", is_selected: Bool, is_disabled: Bool }

// Reads up to the end of a select element. Returns none if it has no options, as on a broken page.
fn selected_options(select: html.Tag, edit tokens: html.Tokenizer) -> List<Text>? {
  var choices = List<Choice>(), is_group_disabled = false
  while next_token(edit tokens) is some(token) {
    match token {
      :start(tag) if tag.name == "option" => choices.push(Choice {
        value: tag.get("value"),
        is_selected: tag.get("selected") is not none,
        is_disabled: is_group_disabled or is_disabled(tag),
      })
      :start(tag) if tag.name == "optgroup" => is_group_disabled = is_disabled(tag)
      :end("optgroup") => is_group_disabled = false
      :text(text) if not choices.is_empty() => choices[choices.size - 1].label.add(text)
      :end("select") => break
      else => {}
    }
  }

  if choices.is_empty() { return none }

  // A menu has just one choice, which is its first enabled option if none is selected.
  selected = choices.filter(choice => choice.is_selected)
  enabled = choices.filter(choice => not choice.is_disabled)
  chosen = if select.get("multiple") is not none {
    selected[..]
  } else if selected.is_empty() {
    enabled.first_items(1)
  } else {
    selected.last_items(1)
  }

  chosen
    .filter(choice => not choice.is_disabled)
    .map(choice => choice.value else choice.label.words().list().join(" "))
}

fn textarea_value(edit tokens: html.Tokenizer) -> Text {
  var content = ""
  while tokens.next() is some(:text(text)) { content.add(text) }

  // A browser drops a line break that comes straight after the tag.
  content.trim_prefix("\n")
}

expect field_value(`<input type=hidden name=csrf value="a&amp;b">`, "csrf") == :text("a&b")
expect field_value(`<input name=nickname>`, "nickname") == :text("")
expect field_value(`<a name=csrf><!-- <input name=csrf value=old> -->`, "csrf") is none
expect field_value(`<select name=a></select>`, "a") is none
expect field_value(`<input type=checkbox name=alerts>`, "alerts") == :unchecked
expect field_value(`<input type=CHECKBOX name=alerts checked>`, "alerts") == :text("on")

expect field_value(`<input type=hidden name=a value=0><input type=checkbox name=a value=1>`, "a")
  == :text("0")

expect field_value(`<input type=hidden name=a value=0><input type=checkbox name=a checked>`, "a")
  == :several("on", ["0", "on"])

expect field_value(`<input name=a value=x><input name=a value=y>`, "a")?.as_text() == "x,y"
expect field_value(`<input type=hidden name=a value=t>`.repeat(2), "a")?.as_text() == "t"

expect field_value(`<input type=submit name=a value=x><input type=submit name=a value=y>`, "a")
  == :text("y")

expect field_value(
  `<form><input name=a value=x></form><form><input name=a value=y></form><form>`,
  "a",
) == :text("y")

expect field_value(
  `<input type=radio name=a value=x checked><input type=radio name=a value=y>`,
  "a",
) == :text("x")

expect field_value(`<select name=a><option value=en>E<option value=fr selected>F</select>`, "a")
  == :text("fr")

expect field_value(`<select name=a><option> Old  English </option><option>F</select>`, "a")
  == :text("Old English")

expect field_value("<textarea name=a>\r\nDear &lt;b&gt;</textarea>after", "a") == :text("Dear <b>")
