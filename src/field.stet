// Names for the parts of a JSON response, such as `accounts[].balance.cents`, and looking them up.
import json
import scan

// `items` is written `[]`, and stands for every item of a list. `item(0)` is written `[0]`.
pub type Step = member(Text) | items | item(Size)

// A field with no steps is the whole response.
pub data Field { steps: List<Step> = [] }

const punctuation = ascii_set(".[]\\")

fn read_name(edit input: scan.Scanner) -> Text? {
  var name: Text = input.eat_until_one_of(punctuation)
  while input.eat("\\") {
    name.push_char(try input.next())
    name.add(input.eat_until_one_of(punctuation))
  }

  if name.is_empty() { none } else { name }
}

// A backslash lets a name hold a dot or a bracket.
pub fn parse(text: Str) -> Field? {
  var input = scan.new(text), steps = List<Step>()
  while not input.is_at_end() {
    if input.eat("[]") {
      steps.push(:items)
    } else if input.eat("[") {
      steps.push(:item(try Size.of(try input.eat_until(']').parse_digits(10))))
      if not input.eat("]") { return none }
    } else {
      if not steps.is_empty() and not input.eat(".") { return none }
      steps.push(:member(try read_name(edit input)))
    }
  }

  Field { steps }
}

// Writes the field as `parse` reads it.
pub fn Field.text(self) -> Text {
  var text = ""
  for index, step in @steps {
    match step {
      :member(name) => {
        if index > 0 { text.push('.') }
        for letter in name.chars {
          if letter is '.' | '[' | ']' | '\\' { text.push('\\') }
          text.push_char(letter)
        }
      }
      :items => text.add("[]")
      :item(position) => text.add("[{position}]")
    }
  }

  text
}

pub fn Field.then(self, take step: Step) -> Field { Field { steps: @steps + [step] } }

pub fn Field.names_many(self) -> Bool { @steps.has(:items) }

pub spec fn are_nested(a: Field, b: Field) -> Bool {
  every depth in 0..min(a.steps.size, b.steps.size) {
    match a.steps[depth] {
      :member(name) => b.steps[depth] == :member(name)
      :items | :item(_) => b.steps[depth] is :items | :item(_)
    }
  }
}

// Whether one of these fields is the other, or holds it. A list's items aren't told apart, since a
// server sends the same fields for them all.
pub fn Field.overlaps(self, other: Field) -> Bool {
  claim result == are_nested(self, other)

  for depth in 0..min(@steps.size, other.steps.size) {
    if @steps[depth].name() != other.steps[depth].name() { return false }
  }

  true
}

fn Step.name(self) -> Str? {
  if self is :member(name) { name } else { none }
}

// Returns the values that this field names, in order, or none if the response has no such field, or
// has another shape anywhere on the way to it.
//
// A null or an empty list on the way isn't a mistake, and just gives no values. Nor is a member
// that only some of a list's items have, since many servers leave out what's null.
pub fn Field.find(self, root: json.Node) -> List<json.Node>? {
  @search([root], skips_other_shapes: false)
}

// Whether the response has the member that this field starts with, even as a null.
pub fn Field.begins_in(self, root: json.Node) -> Bool {
  @steps.first() is some(:member(name)) and root.get(name) is not none
}

// Whether no part of these responses has this field. They're judged together, as a list's items
// are.
pub fn Field.is_absent(self, roots: [json.Node]) -> Bool {
  @search(roots, skips_other_shapes: true) is none
}

fn Field.search(self, take nodes: List<json.Node>, skips_other_shapes: Bool) -> List<json.Node>? {
  for step in @steps {
    parents = nodes.filter(node => node.has_value())
    if not skips_other_shapes and not parents.all(parent => step.fits(parent)) { return none }
    children = parents.filter_map(parent => step.follow(parent))
    if children.is_empty() and not parents.is_empty() { return none }
    nodes = children.flat_map(found => found)
  }

  nodes.filter(node => node.has_value())
}

fn Step.fits(self, parent: json.Node) -> Bool {
  if self is :member(_) { parent.as_object() is not none } else { parent.as_list() is not none }
}

fn Step.follow(self, parent: json.Node) -> List<json.Node>? {
  from parent

  match self {
    :member(name) => [try parent.get(name)]
    :items => (try parent.as_list()).list()
    :item(position) => if parent.as_list() is none { none } else { [parent.item(position)] }
  }
}
