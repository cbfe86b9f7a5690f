// Decides whether a screen passes its time budgets.
import ./link { Link, Transfer }
import ./loading { Loading }
import ./screen { Screen }
import ./visit { Visit }

pub data Times { first: Loading, repeat: Loading }

// A screen whose required read failed has no times, since it never loaded.
pub type Verdict = passed(Times) | over_budget(Times) | read_failed

pub fn Verdict.times(self) -> read Times? {
  match self {
    :passed(times) | :over_budget(times) => times
    :read_failed => none
  }
}

// Every request of every required read was made, and got its content.
spec fn has_loaded(screen: Screen, visit: Visit) -> Bool {
  (every problem in visit.unmade { not is_required(screen, problem.read) })
    and every request in visit.requests {
      if is_required(screen, request.read) {
        request.reply.outcome is :downloaded(_) | :not_modified(_)
      }
    }
}

spec fn is_required(screen: Screen, position: Size) -> Bool {
  position >= screen.reads.size or screen.reads[position].is_required
}

pub fn judge(link: Link, screen: Screen, first: Visit, repeat: Visit) -> Verdict {
  // A screen with a failed required read never passes, and no other screen is said to have one.
  claim (result is :read_failed) == not (has_loaded(screen, first) and has_loaded(screen, repeat))

  claim if result.times() is some(times) {
    times.first == loading.of(link, transfers_of(screen, first))
      and times.repeat == loading.of(link, transfers_of(screen, repeat))
  }

  // A screen that loaded passes just when both of its times are within their budgets.
  claim if result.times() is some(times) {
    (result is :passed(_))
      == (times.first.time <= screen.budget.micros()
        and times.repeat.time <= screen.repeat_budget.micros())
  }

  if has_failed(screen, first) or has_failed(screen, repeat) { return :read_failed }

  times = Times {
    first: loading.of(link, transfers_of(screen, first)),
    repeat: loading.of(link, transfers_of(screen, repeat)),
  }

  is_in_time = times.first.time <= screen.budget.micros()
    and times.repeat.time <= screen.repeat_budget.micros()
  if is_in_time { :passed(times) } else { :over_budget(times) }
}

fn has_failed(screen: Screen, visit: Visit) -> Bool {
  visit.unmade.any(problem => screen.reads[problem.read].is_required)
    or visit.requests.any(request => {
      screen.reads[request.read].is_required and request.reply.outcome is :failed(_)
    })
}

pub fn transfers_of(screen: Screen, visit: Visit) -> List<Transfer> {
  visit.requests.map(request => Transfer {
    needs: request.needs,
    bytes: request.reply.head_bytes + request.reply.body_bytes,
    is_required: screen.reads[request.read].is_required,
  })
}
