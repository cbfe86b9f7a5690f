// screens FILE --server URL
//
// Performs the reads that FILE describes against a test server, and reports how long each screen
// would take on a slow connection. SCREENS_TOKEN, if it's set, is sent to the server as a bearer
// token.
import cli
import client
import io
import settings
import system
import web
import ./budget
import ./caching { History }
import ./description
import ./fetch { Server }
import ./connection { Positive }
import ./report
import ./savings { Study }
import ./screen { Screen }
import ./tracing
import ./visit { Visit, is_visit_of }

// The tool only reads.
claim before web.Client.send(_, _, request) { request.method == "GET" and request.body is :empty }
claim never uses web.Http except [web.Client.send]

// The client is never asked to retry a read that failed, or to follow a redirect.
claim before web.Client.send(server, _, request) {
  server.retry is none and request.max_redirects == 0
}

// Finds the round trips and unused fields that keep an app's screens waiting on a slow link.
data Options {
  file: cli.File,
  server: cli.Setting,     // the test server's address
  timeout: Timeout = 10s,  // a read that takes the server longer than this has failed
  fields: Positive = 10,   // list this many of each read's unused fields, from the costliest
}

Options is cli.Cli { file as "FILE", server as "--server URL" }

type Timeout = Duration where it > 0s, "must be more than 0s"

type Failure = cannot_start(Text) | output_lost(Text)

// A screen that's been visited, by its position in the description.
data Judged { position: Size, first: Visit, repeat: Visit, verdict: budget.Verdict }

// The visits are true to their screen, and `screens` has it as they traced it.
spec fn is_ready(described: [Screen], screens: [Screen], judged: Judged) -> Bool {
  described.get(judged.position) is some(screen)
    and is_visit_of(screen, judged.first)
    and is_visit_of(screen, judged.repeat)
    and if tracing.traced(screen, judged.first, judged.repeat) returns known {
      screens.get(judged.position) == known
    }
}

fn connect(options: Options, take headers: List<(Text, Text)>) -> Server {
  url = settings.parse_url(options.server.setting())
    else fail Failure.cannot_start("--server has to be an http:// or https:// address")
  (site, origin) = (web.site(url), web.origin_site(url)) catch _ {
    fail Failure.cannot_start(
      "--server can't have a user name, an invalid port, or . or .. in its path"
    )
  }

  var api = web.Client { site, timeout: options.timeout, headers }
  if settings.has("SCREENS_TOKEN") {
    api.auth = web.bearer_from_env("SCREENS_TOKEN", url) catch _ {
      fail Failure.cannot_start(
        "SCREENS_TOKEN has to hold just a token, and is only sent by https or to this machine"
      )
    }
  }

  Server { client: api, origin }
}

fn print(text: Str) {
  io.write_stdout(text) catch e { fail Failure.output_lost("the report is incomplete: {e}") }
}

// `screens` is the app's, with their links traced.
fn print_screen(
  app: description.Description,
  screens: [Screen],
  history: History,
  judged: Judged,
  max_fields: Positive,
) {
  proved require is_ready(app.screens, screens, judged)

  Judged { position, first, repeat, verdict } = judged
  screen = app.screens[position]
  print(report.of_screen(screen, first, repeat, verdict))
  if verdict.times() is some(times) {
    study = Study { connection: app.connection, screen, first, repeat, times }
    print(report.of_savings(screen, study.savings(screens, history, max_fields)))
  }
}

// Returns whether every screen passed.
fn run(options: Options) -> Bool {
  // Every described screen has a say in which fields are unused.
  claim before Study.savings(_, screens, _, _) {
    any description.parse(_) returned app {
      screens.size == app.screens.size and every position, screen in app.screens {
        tracing.is_described_by(screens[position], screen)
      }
    }
  }

  // So does every link: no field is judged before each screen with links has been visited and
  // traced.
  claim before Study.savings(_, screens, _, _) {
    any description.parse(_) returned app {
      every position, screen in app.screens {
        if screen.has_links() {
          any visit.first_and_repeat(_, visited) returned visits {
            visited == screen
              and screens.get(position) is some(known)
              and tracing.is_traced(screen, visits.0, visits.1, known)
          }
        }
      }
    }
  }

  // No screen that could be told to cache a read gets its advice before all have been visited.
  claim before Study.savings(study, _, _, _) {
    study.screen.repeat_after_s is none or any description.parse(_) returned app {
      visit.first_and_repeat.calls.size == app.screens.size
    }
  }

  // Each response of each visit has a say in what was seen to change.
  claim before Study.savings(_, _, history, _) {
    every visit.first_and_repeat(_, _) returned visits {
      history.covers(visits.0) and history.covers(visits.1)
    }
  }

  // It's only true if each of the described screens was judged, and passed.
  claim if succeeds {
    any description.parse(_) returned app { budget.judge.calls.size == app.screens.size }
  }

  claim before budget.judge(connection, screen, _, _) {
    any description.parse(_) returned app {
      connection == app.connection and app.screens.get(budget.judge.calls.size) == screen
    }
  }

  // A screen is judged on the two visits that were just made to it.
  claim before budget.judge(_, screen, first, repeat) {
    last visit.first_and_repeat(_, screen) returned visits
      and identical(first, visits.0)
      and identical(repeat, visits.1)
  }

  claim if succeeds {
    result == every budget.judge(_, _, _, _) returned verdict { verdict is :passed(_) }
  }

  source = io.read(options.file.path()) catch e { fail Failure.cannot_start("{e}") }
  app = description.parse(source) catch e {
    fail Failure.cannot_start("{options.file.text()}: {e.message}")
  }

  server = connect(options, app.headers)

  print(report.heading(app.connection))
  var verdicts = List<budget.Verdict>(), screens = copy app.screens, unreported = List<Judged>()
  var history = History {}

  // The report says why a read failed, so the client needn't log it too.
  with web.Http = client.new_pool(quiet: true) {
    for position, screen in app.screens {
      invariant screens.size == app.screens.size and budget.judge.calls.size == position
      invariant every at, described in app.screens {
        tracing.is_described_by(screens[at], described)
      }

      invariant every done in 0..position {
        any visit.first_and_repeat(_, visited) returned visits {
          visited == app.screens[done]
            and tracing.is_traced(app.screens[done], visits.0, visits.1, screens[done])
        }
      }

      invariant every one in unreported {
        one.position < position and is_ready(app.screens, screens, one)
      }

      invariant visit.first_and_repeat.calls.size == position
      invariant every visit.first_and_repeat(_, _) returned visits {
        history.covers(visits.0) and history.covers(visits.1)
      }

      (first, repeat) = visit.first_and_repeat(server, screen)
      verdict = budget.judge(app.connection, screen, first, repeat)
      verdicts.push(verdict)
      screens[position] = tracing.traced(screen, first, repeat)
      history.record(first)
      history.record(repeat)
      unreported.push(Judged { position, first, repeat, verdict })

      // A later screen may use one of these fields by a link, or see one of these paths change.
      later = app.screens[position + 1..]
      may_cache = unreported.any(one => app.screens[one.position].repeat_after_s is not none)
      if later.any(other => may_cache or other.has_links()) { continue }
      for one in unreported { print_screen(app, screens, history, one, options.fields) }
      unreported.clear()
    }
  }

  print(report.summary(app.screens, verdicts))
  verdicts.all(verdict => verdict is :passed(_))
}

fn main() -> u8 {
  // Unless it stops at its options, as for --help, it exits with 0 just when every screen passed.
  claim run called or cli.read<Options> failed _
  claim if run called { (result == 0) == (run returned true) }

  options = cli.read<Options>("screens") catch e { return cli.report(e) }
  has_passed = run(options) catch failure {
    return match failure {
      :cannot_start(message) => io.report(2, "screens: {system.unquoted_line(message)}")
      :output_lost(message) => io.report(3, "screens: {system.unquoted_line(message)}")
    }
  }

  if has_passed { 0 } else { 1 }
}
