// Cuts fields out of a response, leaving the rest as the server wrote it, with its spacing and its
// escapes. The document says what each value is, and a scanner keeps pace with it in the text.
import gzip
import json
import scan
import ./fetch { Content }
import ./field { Field }

const blank = ascii_set(" \t\r\n")
const blank_or_comma = ascii_set(" \t\r\n,")
const blank_or_colon = ascii_set(" \t\r\n:")
const quote_or_backslash = ascii_set("\"\\")

// Returns the body's size on the wire without these fields. With gzip it's an estimate: the
// server's compressor isn't ours, so the measured size is scaled by how much ours shrinks.
pub fn size_without(content: Content, dropped: Set<Field>) -> Size {
  // Trimming never makes a response larger, and trimming nothing saves nothing.
  claim result <= content.wire_bytes
  claim if dropped.is_empty() { result == content.wire_bytes }

  document = content.document else return content.wire_bytes
  if dropped.is_empty() { return content.wire_bytes }

  whole = as_sent(document.root())
  trimmed = text_without(document.root(), dropped)
  if trimmed.size >= whole.text().size { return content.wire_bytes }
  if not content.is_gzipped {
    return content.wire_bytes - (whole.text().size - trimmed.size)
  }

  // Less text can compress a little worse, and a server would then leave the field in.
  (before, after) = (gzip.compress(whole.text()).size, gzip.compress(trimmed).size)
  if after >= before { content.wire_bytes } else { (content.wire_bytes * after).ceil_div(before) }
}

// Whether both bodies are JSON, and are the same to the byte once they're unpacked and these fields
// are cut from both.
pub fn are_same_without(a: Content, b: Content, dropped: Set<Field>) -> Bool {
  a.document is some(one)
    and b.document is some(other)
    and a.margins == b.margins
    and text_without(one.root(), dropped) == text_without(other.root(), dropped)
}

// A string that stands alone comes back with other escapes, but one in a list or an object doesn't.
fn as_sent(node: json.Node) -> json.RawJson {
  node.raw() catch _ { panic("a value that's in a document has a text") }
}

fn text_without(root: json.Node, dropped: Set<Field>) -> Text {
  whole = as_sent(root)
  var input = scan.new(whole.text()), out = ""
  copy_value(root, Field {}, dropped, edit input, edit out)
  out
}

fn copy_value(
  node: json.Node,
  here: Field,
  dropped: Set<Field>,
  edit input: scan.Scanner,
  edit out: Text,
) {
  if node.as_list() is some(items) {
    inside = here.then(:items)
    out.add(pass(edit input, "["))
    for item in items {
      out.add(input.eat_while(blank_or_comma))
      copy_value(item, inside, dropped, edit input, edit out)
    }

    out.add(input.eat_while(blank))
    out.add(pass(edit input, "]"))
  } else if node.as_object() is some(members) and members.first() is not none {
    out.add(pass(edit input, "\{"))
    opening = input.eat_while(blank)
    var has_kept = false
    for member in members {
      separator = input.eat_while(blank_or_comma)
      name = eat_name(edit input)
      inside = here.then(:member(member.name))
      if dropped.has(inside) {
        _ = eat_value(edit input, member.value)
        continue
      }

      out.add(if has_kept { separator } else { opening })
      out.add(name)
      copy_value(member.value, inside, dropped, edit input, edit out)
      has_kept = true
    }

    // An object that loses all of its members loses its spacing too.
    closing = input.eat_while(blank)
    if has_kept { out.add(closing) }
    out.add(pass(edit input, "}"))
  } else {
    out.add(eat_value(edit input, node))
  }
}

// Moves past text that has to come next, and returns it.
fn pass(edit input: scan.Scanner, text: Str) -> Str {
  from text

  if not input.eat(text) { panic("the document was parsed from this text") }
  text
}

fn eat_value(edit input: scan.Scanner, node: json.Node) -> Str {
  start = input.offset()
  if input.peek() == '"' {
    skip_string(edit input)
  } else {
    _ = pass(edit input, as_sent(node).text())
  }

  input.text_since(start)
}

// Returns a member's name in its quotes, with all that comes before its value.
fn eat_name(edit input: scan.Scanner) -> Str {
  start = input.offset()
  skip_string(edit input)
  input.skip_while(blank_or_colon)
  input.text_since(start)
}

fn skip_string(edit input: scan.Scanner) {
  _ = pass(edit input, "\"")
  loop {
    _ = input.eat_until_one_of(quote_or_backslash)
    if not input.eat("\\") { break }
    _ = input.next()
  }

  _ = pass(edit input, "\"")
}
