// These tests draw a page as a tree, and compare what's read from its HTML with what the tree says.

type Part =
  | text_box(value: u8, is_disabled: Bool)
  | text_area(value: u8, is_disabled: Bool)
  | checkbox(value: u8, is_ticked: Bool, is_disabled: Bool)
  | menu(first: Group, second: Group, is_multiple: Bool, is_disabled: Bool)
  | fieldset(legend: Parts, rest: Parts, is_disabled: Bool)
  | template(Parts)

type Parts = List<Part> where it.size <= 3

data Item { value: u8, is_selected: Bool, is_disabled: Bool }
type Items = List<Item> where 1 <= it.size <= 2
type Wrapping = bare | in_group | in_disabled_group
data Group { items: Items, wrapping: Wrapping }

fn flag(name: Str, is_set: Bool) -> Str {
  if is_set { name } else { "" }
}

fn Group.markup(self) -> Text {
  options = @items.map(item => {
    flags = "{flag("selected", item.is_selected)} {flag("disabled", item.is_disabled)}"
    "<option {flags}>{item.value}<template><option selected>unseen</select></template></option>"
  })

  match @wrapping {
    :bare => options.join("")
    :in_group => "<optgroup>{options.join("")}</optgroup>"
    :in_disabled_group => "<optgroup disabled>{options.join("")}</optgroup>"
  }
}

fn markup(parts: [Part]) -> Text {
  pieces = parts.map(part => match part {
    :text_box(value, is_disabled) => "<input name=x value={value} {flag("disabled", is_disabled)}>"
    :text_area(value, is_disabled) =>
      "<textarea name=x {flag("disabled", is_disabled)}>{value}</textarea>"
    :checkbox(value, is_ticked, is_disabled) => {
      flags = "{flag("checked", is_ticked)} {flag("disabled", is_disabled)}"
      "<input type=checkbox name=x value={value} {flags}>"
    }
    :menu(first, second, is_multiple, is_disabled) => {
      flags = "{flag("multiple", is_multiple)} {flag("disabled", is_disabled)}"
      "<select name=x {flags}>{first.markup()}{second.markup()}</select>"
    }
    :fieldset(legend, rest, is_disabled) => {
      caption = if legend.is_empty() { "" } else { "<legend>{markup(legend)}</legend>" }
      "<fieldset {flag("disabled", is_disabled)}> {caption}{markup(rest)}</fieldset>"
    }
    :template(inside) => "<template><form>{markup(inside)}</form></fieldset></template>"
  })

  pieces.join("")
}

data Modeled { is_disabled: Bool, values: List<u8> }

fn chosen(groups: [Group], is_multiple: Bool) -> List<u8> {
  items = groups.flat_map(group => group.items.map(item => {
    Item { ..item, is_disabled: item.is_disabled or group.wrapping is :in_disabled_group }
  }))

  var picked = items.filter(item => item.is_selected)
  if not is_multiple {
    one = picked.last() else items.first_where(item => not item.is_disabled) else return []
    picked = [copy one]
  }

  picked.filter(item => not item.is_disabled).map(item => item.value)
}

fn modeled(parts: [Part], is_shut: Bool) -> List<Modeled> {
  var found = List<Modeled>()
  for part in parts {
    match part {
      :text_box(value, is_disabled) | :text_area(value, is_disabled) =>
        found.push(Modeled { is_disabled: is_shut or is_disabled, values: [value] })
      :checkbox(value, is_ticked, is_disabled) => found.push(Modeled {
        is_disabled: is_shut or is_disabled,
        values: if is_ticked { [value] } else { [] },
      })
      :menu(first, second, is_multiple, is_disabled) => found.push(Modeled {
        is_disabled: is_shut or is_disabled,
        values: chosen([first, second], is_multiple),
      })
      :fieldset(legend, rest, is_disabled) =>
        found += modeled(legend, is_shut) + modeled(rest, is_shut or is_disabled)
      :template(_) => {}
    }
  }

  found
}

type Forms = List<Parts> where it.size <= 3

test "a field has what a browser would submit, or failing that, what it shows disabled" (
  page: Forms,
) {
  all = page.map(form => modeled(form, is_shut: false))
  has_enabled = all.any(form => form.any(control => not control.is_disabled))
  counted = all.map(form => form.filter(control => not (has_enabled and control.is_disabled)))
  expected = counted
    .last_where(form => not form.is_empty())
    .map(form => form.flat_map(control => control.values.map(value => "{value}")))

  text = page.map(form => "<form>{markup(form)}</form>").join("")
  expect field_value(text, "x")?.in_form() == expected
}

test "a template only hides what's inside it" {
  before = each("</template>", "<svg><template/></svg>", "<template/><input name=x></template>")
  expect field_value("{before}<input name=x value=Ann>", "x") == :text("Ann")
}

test "only the legend that a disabled fieldset starts with is enabled" {
  page = `
    <fieldset disabled>
      <legend><input name=x value=a></legend><legend><input name=x value=b></legend>
    </fieldset>
    `
  expect field_value(page, "x") == :text("a")
}
