fn template(text: Str) -> Template { Template.read(text) else panic("not a template") }

fn sample_values() -> Values {
  Map.of_pairs([("name", Value.text(`a "b" {{name}}`)), ("alerts", Value.json("true"))])
}

test "placeholders are filled once, so a value can't name another" {
  expect template(`<{{name}}|{{alerts}}>`).fill(sample_values()) == `<a "b" {{name}}|true>`
  expect template(`{{name}}{{alerts}}`).names() == ["name", "alerts"]
  expect template(`{ plain }`).fill(Map()) == `{ plain }`
}

test "only values are escaped" {
  path = template(`/a b/{{x}}`)
  values: Values = Map.of_pairs([("x", Value.text("c/d"))])
  expect path.fill_escaped(values, text => text.percent_encode()) == "/a b/c%2Fd"
}

test "an unfinished placeholder is refused" {
  expect Template.read(each(`{{a`, `{{}}`, `{{a b}}`, `{{a}} {{`)) is none
}

test "a template prints as it was written" (pieces: List<u8>) {
  words = [`{{`, `}}`, "a", " ", `{{b}}`]
  text = pieces.map(piece => copy words[Int(piece) % words.size]).join("")
  if Template.read(text) is some(parsed) { expect "{parsed}" == text }
}

test "JSON keeps a captured value's type, and quotes text" {
  tree = json.decode<json.Tree>(`{"on":"{{alerts}}","list":["is {{alerts}}","{{name}}",1.50,null]}`)
  expect json_names(tree) == ["alerts", "alerts", "name"]
  expect fill_json(tree, sample_values())
    == `{"on":true,"list":["is true","a \"b\" {{name}}",1.50,null]}`
}
