// Finds the fields that no screen uses.
import json
import ./endpoint { are_one_endpoint }
import ./fetch { Content }
import ./field { Field, are_nested }
import ./screen { Read, Screen, feeds }

// Returns the fields of a read's responses that the app has no use for, with how many bytes of JSON
// each takes on the first visit that has it. A field that's trimmed from an endpoint is gone for
// all of its callers, so every screen has a say.
pub fn find(
  screens: [Screen],
  target: Read,
  first: [Frozen<Content>],
  repeat: [Frozen<Content>],
) -> Map<Field, Int> {
  claim every name, _ in result { is_unused(screens, target, name) }

  // This is done for every read, so it can't afford to compare paths again for each field.
  claim endpoint.is_shared.calls.size <= screens.sum(screen => screen.reads.size)

  var used = Set<Field>()
  for at, screen in screens {
    invariant every done in 0..at {
      has_all_used(used, screens[done], screens[done].reads, target)
    }

    add_used(screen, target, edit used)
  }

  var unused = all_but(used.keys(), first)
  for name, bytes in all_but(used.keys(), repeat) {
    invariant every known, _ in unused { is_unused(screens, target, known) }

    if not unused.has(name) { unused[name] = bytes }
  }

  unused
}

fn all_but(used: [Field], contents: [Frozen<Content>]) -> Map<Field, Int> {
  claim every name, _ in result {
    every wanted in used { not are_nested(wanted, name) }
  }

  var unused = Map<Field, Int>()
  for content in contents {
    if content.document is some(document) { collect(document.root(), Field {}, used, edit unused) }
  }

  unused
}

// A field that feeds a request or is shown isn't unused, nor is any that holds it or is in it.
pub spec fn is_unused(screens: [Screen], target: Read, name: Field) -> Bool {
  every screen in screens {
    every described in screen.reads {
      every wanted: Field {
        if uses_field(screen, described, target, wanted) { not are_nested(wanted, name) }
      }
    }
  }
}

// Whether `described` shows this field of the target's endpoint, or puts it in its own path.
spec fn uses_field(screen: Screen, described: Read, target: Read, wanted: Field) -> Bool {
  (may_get(described, target, wanted) and described.shows.has(wanted))
    or any position, source in screen.reads {
      may_get(source, target, wanted) and feeds(position, wanted, described)
    }
}

// A link that wasn't traced may lead to any endpoint that has the fields that it names.
spec fn may_get(reader: Read, target: Read, wanted: Field) -> Bool {
  are_one_endpoint(reader, target)
    or (reader.is_link and not reader.trace.is_whole and wanted.steps.size > 0)
}

spec fn has_all_used(used: Set<Field>, screen: Screen, readers: [Read], target: Read) -> Bool {
  every described in readers {
    every wanted: Field {
      if uses_field(screen, described, target, wanted) { used.has(wanted) }
    }
  }
}

// Adds the fields of the target's endpoint that this screen uses.
fn add_used(screen: Screen, target: Read, edit used: Set<Field>) {
  claim every wanted in old used { used.has(wanted) }
  claim has_all_used(used, screen, screen.reads, target)

  is_shared = screen.reads.map(reader => endpoint.is_shared(reader, target))
  for position, described in screen.reads {
    invariant every wanted in old used { used.has(wanted) }
    invariant has_all_used(used, screen, screen.reads[..position], target)

    for shown in described.shows {
      if is_shared[position] or is_kept_anywhere(described, shown) { used.add(shown) }
    }

    prove every wanted in described.shows {
      if may_get(described, target, wanted) { used.has(wanted) }
    }

    spec with_shown = used
    inputs = described.inputs()
    for at, input in inputs {
      invariant every wanted in with_shown { used.has(wanted) }
      invariant every done in inputs[..at] {
        if may_get(screen.reads[done.source], target, done.field) { used.has(done.field) }
      }

      if is_shared[input.source] or is_kept_anywhere(screen.reads[input.source], input.field) {
        used.add(input.field)
      }
    }

    prove every wanted: Field {
      if uses_field(screen, described, target, wanted) { used.has(wanted) }
    }
  }
}

fn is_kept_anywhere(reader: Read, wanted: Field) -> Bool {
  reader.may_lead_anywhere() and not wanted.steps.is_empty()
}

// An unused object is named once, and not by its parts.
fn collect(node: json.Node, here: Field, used: [Field], edit unused: Map<Field, Int>) {
  claim every name, _ in unused {
    (old unused).has(name) or every wanted in used { not are_nested(wanted, name) }
  }

  if node.as_list() is some(items) {
    inside = here.then(:items)
    for item in items { collect(item, inside, used, edit unused) }
  } else if node.as_object() is some(members) {
    for member in members {
      inside = here.then(:member(member.name))
      if used.any(wanted => wanted.overlaps(inside)) {
        collect(member.value, inside, used, edit unused)
      } else {
        unused.get_or_insert(inside, 0) += "{json.quote(member.name)}:,".size
          + member.value.json().size
      }
    }
  }
}
