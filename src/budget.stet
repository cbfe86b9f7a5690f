// Decides whether a screen passes its time budgets.
import ./connection { Connection, Timing, Transfer }
import ./loading { Loading }
import ./screen { Screen, takes_from }
import ./visit { Visit, is_visit_of, kept_error_object, made_every_request }

pub data Times { first: Loading, repeat: Loading }

// A screen whose required read failed has no times, since it never loaded.
pub type Verdict = passed(Times) | over_budget(Times) | read_failed

pub fn Verdict.times(self) -> read Times? {
  match self {
    :passed(times) | :over_budget(times) => times
    :read_failed => none
  }
}

// Every request of every required read was made, and got content that isn't an error object.
spec fn has_loaded(screen: Screen, visit: Visit) -> Bool {
  (every position, described in screen.reads {
    if described.is_required { made_every_request(screen, visit, position) }
  })
    and (every problem in visit.unmade { not is_required(screen, problem.read) })
    and every request in visit.requests {
      if is_required(screen, request.read) {
        request.reply.outcome is :downloaded(_) | :not_modified(_)
          and not kept_error_object(screen, request)
      }
    }
}

spec fn is_required(screen: Screen, position: Size) -> Bool {
  position >= screen.reads.size or screen.reads[position].is_required
}

pub fn judge(connection: Connection, screen: Screen, first: Visit, repeat: Visit) -> Verdict {
  proved require is_visit_of(screen, first) and is_visit_of(screen, repeat)

  // A screen with a failed required read never passes, and no other screen is said to have one.
  claim (result is :read_failed) == not (has_loaded(screen, first) and has_loaded(screen, repeat))

  claim if result.times() is some(times) {
    times.first == loading.of(connection, transfers_of(screen, first))
      and times.repeat == loading.of(connection, transfers_of(screen, repeat))
  }

  // A screen that loaded passes just when both of its times are within their budgets.
  claim if result.times() is some(times) {
    (result is :passed(_))
      == (times.first.time <= screen.budget.micros()
        and times.repeat.time <= screen.repeat_budget.micros())
  }

  if has_failed(screen, first) or has_failed(screen, repeat) { return :read_failed }

  times = Times {
    first: loading.of(connection, transfers_of(screen, first)),
    repeat: loading.of(connection, transfers_of(screen, repeat)),
  }

  is_in_time = times.first.time <= screen.budget.micros()
    and times.repeat.time <= screen.repeat_budget.micros()
  if is_in_time { :passed(times) } else { :over_budget(times) }
}

pub fn has_failed(screen: Screen, visit: Visit) -> Bool {
  visit.unmade.any(problem => screen.reads[problem.read].is_required)
    or visit.requests.any(request => {
      screen.reads[request.read].is_required and request.reply.outcome is :failed(_)
    })
}

pub fn transfers_of(screen: Screen, visit: Visit) -> List<Transfer> {
  // Each request is modeled, with all of its needs and all of its bytes.
  claim result.size == visit.requests.size
  claim every index, request in visit.requests {
    result[index].needs == request.needs
      and result[index].bytes == request.reply.head_bytes + request.reply.body_bytes
      and result[index].is_required == is_required(screen, request.read)
      and result[index].is_cached == request.reply.is_from_cache
  }

  visit.requests.map(request => Transfer {
    needs: request.needs,
    bytes: request.reply.head_bytes + request.reply.body_bytes,
    is_required: screen.reads[request.read].is_required,
    is_cached: request.reply.is_from_cache,
  })
}

// In the model, no request starts before the values that it needs have arrived.
pub proof fn values_arrive_first(connection: Connection, screen: Screen, visit: Visit) {
  require is_visit_of(screen, visit)

  claim if transfers_of(screen, visit) returns transfers {
    if connection.replay(transfers) returns timings {
      every index in 0..visit.requests.size { waited_for_values(screen, visit, timings, index) }
    }
  }
}

// The request waited for each response that its path was made from. Going by the description alone,
// it also waited for a response from each read that it takes values from.
spec fn waited_for_values(screen: Screen, visit: Visit, timings: [Timing], index: Size) -> Bool {
  request = visit.requests[index]
  (every need in request.needs { timings[need].arrived <= timings[index].sent })
    and every source: Size {
      if takes_from(screen.reads[request.read], source) {
        any at, other in visit.requests {
          other.read == source and timings[at].arrived <= timings[index].sent
        }
      }
    }
}
