// Reads the fields of a page's HTML forms.
import html
import ./templates { Value }

// Returns what a browser would submit under this name, or none if the page has no such field. If it
// would submit several values, as for a checkbox that follows a hidden field, this is the last.
pub fn field_value(page: Str, name: Str) -> Value? {
  var found: Value? = none, tokens = html.tokenizer(page)
  while tokens.next() is some(token) {
    :start(tag) = token else continue
    if tag.get("name") != name { continue }

    match tag.name {
      "input" => found = input_value(tag) else found else Value.unchecked
      "select" => if selected_option(edit tokens) is some(option) { found = Value.text(option) }
      "textarea" => found = Value.text(textarea_value(edit tokens))
      else => {}
    }
  }

  found
}

// Returns none for a checkbox or a radio button that's off.
fn input_value(input: html.Tag) -> Value? {
  kind = (input.get("type") else "text").lower_ascii()
  if kind != "checkbox" and kind != "radio" { return Value.text(input.get("value") else "") }
  if input.get("checked") is none { return none }
  Value.text(input.get("value") else "on")
}

data Choice { value: Text?, label: Text = "", is_selected: Bool }

// Reads up to the end of a select element. A browser chooses the first option if none is selected.
fn selected_option(edit tokens: html.Tokenizer) -> Text? {
  var choices = List<Choice>()
  while tokens.next() is some(token) {
    match token {
      :start(tag) if tag.name == "option" => choices.push(Choice {
        value: tag.get("value"),
        is_selected: tag.get("selected") is not none,
      })
      :text(text) if not choices.is_empty() => choices[choices.size - 1].label.add(text)
      :end("select") => break
      else => {}
    }
  }

  chosen = try (choices.last_where(choice => choice.is_selected) else choices.first())
  chosen.value else chosen.label.words().list().join(" ")
}

fn textarea_value(edit tokens: html.Tokenizer) -> Text {
  var content = ""
  while tokens.next() is some(:text(text)) { content.add(text) }

  // A browser drops a line break that comes straight after the tag.
  content.trim_prefix("\n")
}

expect field_value(`<input type=hidden name=csrf value="a&amp;b">`, "csrf") == :text("a&b")
expect field_value(`<input name=nickname>`, "nickname") == :text("")
expect field_value(`<a name=csrf><!-- <input name=csrf value=old> -->`, "csrf") is none
expect field_value(`<input type=checkbox name=alerts>`, "alerts") == :unchecked
expect field_value(`<input type=CHECKBOX name=alerts checked>`, "alerts") == :text("on")

expect field_value(`<input type=hidden name=a value=0><input type=checkbox name=a value=1>`, "a")
  == :text("0")

expect field_value(
  `<input type=radio name=a value=x checked><input type=radio name=a value=y>`,
  "a",
) == :text("x")

expect field_value(`<select name=a><option value=en>E<option value=fr selected>F</select>`, "a")
  == :text("fr")

expect field_value(`<select name=a><option> Old  English </option><option>F</select>`, "a")
  == :text("Old English")

expect field_value("<textarea name=a>\r\nDear &lt;b&gt;</textarea>after", "a") == :text("Dear <b>")
