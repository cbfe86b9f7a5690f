// Rewrites a visit's requests as they'd be if the server answered several of them at once.
import ./link { Transfer }

// `batched` shares one request with the other calls of the same batch. `embedded` comes inside the
// response of the last call that it needs, so it costs no round trip of its own.
pub type Joining = alone | batched(Size) | embedded

// `body_bytes` is the size of the whole body, even if it wasn't sent because it's not modified.
pub data Call {
  needs: List<Size>,
  head_bytes: Size,
  body_bytes: Size,
  is_modified: Bool = true,
  is_required: Bool = true,
  joining: Joining = :alone,
}

// A joined response has one head and one validator, so if any part has changed, all are sent.
fn Call.absorb(edit self, other: Call) {
  @head_bytes = max(@head_bytes, other.head_bytes)
  @body_bytes += other.body_bytes
  @is_modified = @is_modified or other.is_modified
  @is_required = @is_required or other.is_required
}

// A call may only need earlier ones, and a batch's calls only those before its first.
pub fn transfers(calls: [Call]) -> List<Transfer> {
  var joined = List<Call>(), places = List<Size>(), batches = Map<Size, Size>()
  for call in calls {
    needs = call.needs.map(need => places[need])
    host = match call.joining {
      :alone => none
      :batched(batch) => batches.get(batch)
      :embedded => needs.max()
    }

    if host is some(place) {
      joined[place].absorb(call)
      joined[place].needs.extend(needs.filter(need => need != place))
      places.push(place)
    } else {
      if call.joining is :batched(batch) { batches[batch] = joined.size }
      places.push(joined.size)
      joined.push(Call { ..call, needs })
    }
  }

  joined.map(call => Transfer {
    needs: Set.of(call.needs).keys(),
    bytes: call.head_bytes + if call.is_modified { call.body_bytes } else { 0 },
    is_required: call.is_required,
  })
}
