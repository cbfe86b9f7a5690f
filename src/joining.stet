// Rewrites a visit's requests as they'd be if the server answered several of them at once.
import ./connection { Transfer }

// `batched` shares one request with all the other calls that are batched. `embedded` comes inside
// the response of the last call that it needs, so it costs no round trip of its own.
pub type Joining = alone | batched | embedded

// `body_bytes` is the size of the whole body, even if it wasn't sent because it's not modified.
pub data Call {
  needs: List<Size>,
  head_bytes: Size,
  body_bytes: Size,
  is_modified: Bool = true,
  is_cached: Bool = false,
  is_required: Bool = true,
  joining: Joining = :alone,
}

// A joined response has one head and one validator, so if any part has changed, all are sent. It
// has one lifetime too, so if any part has to be asked for, all do.
fn Call.absorb(edit self, other: Call) {
  @head_bytes = max(@head_bytes, other.head_bytes)
  @body_bytes += other.body_bytes
  @is_modified = @is_modified or other.is_modified
  @is_cached = @is_cached and other.is_cached
  @is_required = @is_required or other.is_required
}

// `carriers` has, for each call, the position of the transfer that brings its response.
pub data Joined { transfers: List<Transfer>, carriers: List<Size> }

// A call only needs earlier ones, and a batched one only those before the batch's first.
pub spec fn can_join(calls: [Call]) -> Bool {
  every index, call in calls {
    every need in call.needs {
      need < index and every other in 0..index {
        if call.joining is :batched and calls[other].joining == call.joining { need < other }
      }
    }
  }
}

// The call's carrier waits for each response that the call needs, unless the call is embedded in
// that very response, so that the server fills in the value itself.
pub spec fn keeps_needs(
  needs: [Size],
  joining: Joining,
  carrier: Size,
  waits_for: [Size],
  carriers: [Size],
) -> Bool {
  every need in needs {
    carriers.get(need) is some(source)
      and (waits_for.has(source) or (joining is :embedded and source == carrier))
  }
}

// The calls whose responses come in the transfer at this place.
spec fn carried_by(calls: [Call], carriers: [Size], place: Int) -> [Call] {
  claim if every carrier in carriers { carrier != place } { result.size == 0 }

  last = carriers.size - 1
  if not (0 <= last < calls.size) { return [] }
  carried_by(calls, carriers[..last], place)
    + if carriers[last] == place { [calls[last]] } else { [] }
}

spec fn largest_head(parts: [Call]) -> Int {
  last = parts.last() else return 0
  max(largest_head(parts[..parts.size - 1]), last.head_bytes)
}

spec fn is_merger(merged: Call, parts: [Call]) -> Bool {
  merged.head_bytes == largest_head(parts)
    and merged.body_bytes == parts.sum(part => part.body_bytes)
    and merged.is_modified == parts.any(part => part.is_modified)
    and merged.is_cached == parts.all(part => part.is_cached)
    and merged.is_required == parts.any(part => part.is_required)
}

// A call shares an earlier one's transfer just when both are batched, or it's embedded in that one.
spec fn is_joined_as_asked(calls: [Call], carriers: [Size], index: Int) -> Bool {
  if not (0 <= index < calls.size and index < carriers.size) { return false }
  call = calls[index]
  if call.joining is :embedded and call.needs.size > 0 {
    any need in call.needs { carriers.get(need) == carriers[index] }
  } else if call.joining is :batched
      and any other in 0..index { calls[other].joining == call.joining } {
    every other in 0..index {
      if calls[other].joining == call.joining { carriers[other] == carriers[index] }
    }
  } else {
    every other in 0..index { carriers[other] != carriers[index] }
  }
}

pub fn join(calls: [Call]) -> Joined {
  proved require can_join(calls)

  claim result.carriers.size == calls.size

  // No call loses a need, the screen still waits for one that's required, and one that has to be
  // asked for still is.
  claim every index, call in calls {
    carrier = result.carriers[index]
    result.transfers.get(carrier) is some(transfer)
      and keeps_needs(call.needs, call.joining, carrier, transfer.needs, result.carriers)
      and (transfer.is_required or not call.is_required)
      and (call.is_cached or not transfer.is_cached)
  }

  // A transfer has one head, and all of its calls' bodies if any has changed. It's required if any
  // is, and cached if all are.
  claim every place, transfer in result.transfers {
    parts = carried_by(calls, result.carriers, place)
    bodies = if parts.any(part => part.is_modified) {
      parts.sum(part => part.body_bytes)
    } else {
      0
    }

    transfer.bytes == largest_head(parts) + bodies
      and transfer.is_required == parts.any(part => part.is_required)
      and transfer.is_cached == parts.all(part => part.is_cached)
  }

  claim every index in 0..calls.size { is_joined_as_asked(calls, result.carriers, index) }

  // A transfer only needs earlier ones, so the connection can replay them.
  claim every place, transfer in result.transfers {
    every need in transfer.needs { need < place }
  }

  var joined = List<Call>(), places = List<Size>(), batch: Size? = none
  for index, call in calls {
    invariant places.size == index
    invariant every place in places { place < joined.size }
    invariant every place, one in joined {
      every need in one.needs { need < place }
    }

    invariant if batch is some(place) {
      any first in 0..index {
        calls[first].joining is :batched
          and places[first] == place
          and every done in 0..first { places[done] < place }
      }
    }

    invariant every done in 0..index {
      if calls[done].joining is :batched { batch == places[done] }
    }

    invariant every done in 0..index {
      keeps_needs(
        calls[done].needs,
        calls[done].joining,
        places[done],
        joined[places[done]].needs,
        places,
      )
    }

    invariant every done in 0..index {
      (joined[places[done]].is_required or not calls[done].is_required)
        and (calls[done].is_cached or not joined[places[done]].is_cached)
    }

    invariant every done in 0..index { is_joined_as_asked(calls, places, done) }
    invariant every place, one in joined { is_merger(one, carried_by(calls, places, place)) }

    needs = call.needs.map(need => places[need])
    host = match call.joining {
      :alone => none
      :batched => batch
      :embedded => needs.max()
    }

    if host is some(place) {
      joined[place].absorb(call)
      joined[place].needs.extend(needs.filter(need => need != place))
      places.push(place)
    } else {
      if call.joining is :batched { batch = joined.size }
      places.push(joined.size)
      joined.push(Call { ..call, needs })
    }
  }

  transfers = joined.map(call => Transfer {
    needs: Set.of(call.needs).keys(),
    bytes: call.head_bytes + if call.is_modified { call.body_bytes } else { 0 },
    is_required: call.is_required,
    is_cached: call.is_cached,
  })

  Joined { transfers, carriers: places }
}
