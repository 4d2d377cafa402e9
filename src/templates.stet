// Text with {{placeholders}}, which carries values from one response into later requests.
import json { Json }

// A value keeps the form in which the site gave it, so that a cleanup can put it back unchanged.
pub type Value =
  | text(Text)
  | json(Text)                                  // Any JSON but a string, as it's written.
  | unchecked                                   // A checkbox that's off, which a form leaves out.
  | several(text: Text, submitted: List<Text>)  // A field that a form submits more than once.

pub Value is Json

pub type Values = Map<Text, Value>

pub fn Value.as_text(self) -> Str {
  match self {
    :text(text) | :json(text) | :several(text, _) => text
    :unchecked => ""
  }
}

// What a form submits for a field that's to have this value.
pub fn Value.in_form(self) -> List<Text> {
  match self {
    :json("null") => [""]
    :text(text) | :json(text) => [text]
    :unchecked => []
    :several(_, submitted) => submitted
  }
}

// `pieces` has literal text at its even positions, and a placeholder's name at each odd one.
pub type Template { pieces: List<Text> }

pub Template is Shown {
  fn text(self) -> Text {
    var written = ""
    for at, piece in @pieces {
      written.add(if at % 2 == 0 { piece } else { "\{\{{piece}\}\}" })
    }

    written
  }
}

pub Template is FromText {
  misfit = `must close each {{ with }}, around a name of letters, digits and _`

  fn read(text: Str) -> Template? {
    var pieces = List<Text>(), rest = text
    while rest.cut_text(`{{`) is (literal, some(opened)) {
      (name, closed) = opened.cut_text(`}}`)
      if not is_name(name) { return none }
      pieces.push(literal)
      pieces.push(name)
      rest = try closed
    }

    pieces.push(rest)
    Template { pieces }
  }
}

pub fn is_name(text: Str) -> Bool {
  not text.is_empty() and text.bytes.all(byte => byte.is_letter() or byte.is_digit() or byte == '_')
}

pub fn Template.names(self) -> List<Text> {
  var names = List<Text>()
  for at in 1..@pieces.size by 2 { names.push(@pieces[at]) }
  names
}

pub fn Template.names_before(self, mark: Str) -> List<Text> {
  var names = List<Text>()
  for at in 1..@pieces.size by 2 {
    if @pieces[at - 1].contains(mark) { break }
    names.push(@pieces[at])
  }

  names
}

// Returns the name, if this template is one placeholder and nothing else.
pub fn Template.whole_name(self) -> Str? {
  ["", name, ""] = @pieces else return none
  name
}

pub fn Template.whole_value(self, values: Values) -> Value? { look_up(values, try @whole_name()) }

pub fn Template.fill(self, values: Values) -> Text { @fill_escaped(values, text => copy text) }

pub fn Template.fill_escaped(self, values: Values, escape: fn(Str) -> Text) -> Text {
  var filled = ""
  for at, piece in @pieces {
    if at % 2 == 0 {
      filled.add(piece)
    } else {
      filled.add(escape(look_up(values, piece).as_text()))
    }
  }

  filled
}

pub fn look_up(values: Values, name: Str) -> Value {
  values.get(name) else panic("a script is only run if each of its placeholders will have a value")
}

// Returns the placeholders in a document's strings, or none if one of those isn't a template.
pub fn json_names(tree: json.Tree) -> List<Text>? {
  var names = List<Text>()
  match tree {
    :text(text) => names = (try Template.read(text)).names()
    :list(items) => for item in items { names.append(try json_names(item)) }
    :object(members) => for member in members.value.values { names.append(try json_names(member)) }
    :null | :bool(_) | :number(_) => {}
  }

  names
}

// A field of a request's body. Its value is none if that's JSON other than a string.
pub data Field { name: Text, value: Template? }

// Returns the members of a document's objects, at any depth.
pub fn json_fields(tree: json.Tree) -> List<Field> {
  match tree {
    :list(items) => items.flat_map(item => json_fields(item))
    :object(members) => {
      var fields = List<Field>()
      for at, name in members.value.names {
        member = members.value.values[at]
        fields.push(Field {
          name,
          value: if member is :text(text) { Template.read(text) } else { none },
        })

        fields.append(json_fields(member))
      }

      fields
    }
    :null | :bool(_) | :number(_) | :text(_) => []
  }
}

// A string that's one placeholder becomes whatever JSON was captured, such as true or 12.
pub fn fill_json(tree: json.Tree, values: Values) -> Text {
  match tree {
    :text(text) => {
      template = Template.read(text) else panic("a step's JSON only has templates")
      if template.whole_value(values) is some(:json(written)) { return written }
      json.quote(template.fill(values))
    }
    :list(items) => "[{items.map(item => fill_json(item, values)).join(",")}]"
    :object(members) => {
      var filled = List<Text>()
      for at, name in members.value.names {
        filled.push("{json.quote(name)}:{fill_json(members.value.values[at], values)}")
      }

      "\{{filled.join(",")}\}"
    }
    :null | :bool(_) | :number(_) => tree.json()
  }
}
