// Words the results. Names and paths may come from the server, so every line is made safe to print.
import printf
import unicode
import ./budget { Verdict }
import ./fetch
import ./connection { Connection, Micros }
import ./loading { Loading }
import ./savings { Change, Savings }
import ./screen { Screen }
import ./visit { Visit }

// Rounding up keeps a time that's over its budget from looking equal to it.
fn whole_ms(time: Micros) -> Int { time.ceil_div(1000) }

// Both ends are rounded, and not the difference, so that a chain's parts add up to its total.
fn span(start: Micros, end: Micros) -> Text {
  "{(whole_ms(end) - whole_ms(start)).with_commas()} ms"
}

fn line(text: Str) -> Text { "{printf.replace_control_chars(text)}\n" }

fn indented_table(rows: [List<Text>], alignments: [unicode.Align]) -> Text {
  unicode.format_table(rows, alignments).lines().map(row => "    {row}\n").join("")
}

table label(verdict: Verdict) -> Str {
  :passed(_)      => "pass"
  :over_budget(_) => "FAIL, over budget"
  :read_failed    => "FAIL, a required read failed"
}

pub fn heading(connection: Connection) -> Text {
  slots = connection.max_parallel.with_noun("request", "requests")
  speed = "{connection.kbps.with_commas()} kbit/s"
  line("Link: {speed}, {connection.round_trip_ms} ms round trip, {slots} at once")
}

pub fn of_screen(screen: Screen, first: Visit, repeat: Visit, verdict: Verdict) -> Text {
  var text = "\n" + line("{screen.name}: {label(verdict)}")
  text.add(problems(screen, first, repeat))
  text.add(warnings(screen, first, repeat))
  if verdict.times() is some(times) {
    text.add(of_visit("First", screen, first, times.first, screen.budget))
    text.add(of_visit("Repeat", screen, repeat, times.repeat, screen.repeat_budget))
  }

  text
}

fn problems(screen: Screen, first: Visit, repeat: Visit) -> Text {
  var text = ""
  for position, described in screen.reads {
    kind = if described.is_required { "Required" } else { "Optional" }
    var reasons = first.problems(position), when = ""
    if reasons.is_empty() {
      reasons = repeat.problems(position)
      when = " on the repeat visit"
    }

    reason = reasons.first() else continue
    more = if reasons.size > 1 { " (and {reasons.size - 1} more)" } else { "" }
    is_counted = not described.is_required
      and (first.is_counted_as_limit(position) or repeat.is_counted_as_limit(position))
    counted = if is_counted { " (counted as {fetch.max_body_mib} MiB)" } else { "" }
    text.add(line("  {kind} read {described.name} failed{when}: {reason}{more}{counted}"))
  }

  text
}

// A misspelled field makes the real one look unused, so it's pointed out.
fn warnings(screen: Screen, first: Visit, repeat: Visit) -> Text {
  var text = ""
  for position, described in screen.reads {
    for shown in described.shows.filter(wanted => visit.lacks(first, repeat, position, wanted)) {
      text.add(line("  Warning: {described.name} shows {shown.text()}, but no response has it"))
    }
  }

  text
}

fn of_visit(title: Str, screen: Screen, visit: Visit, loading: Loading, allowed: Duration) -> Text {
  bytes = visit.requests.sum(request => request.reply.head_bytes + request.reply.body_bytes)
  cached = visit.requests.count(request => request.reply.is_from_cache)
  unchanged = visit.requests.count(request => {
    request.reply.outcome is :not_modified(_) and not request.reply.is_from_cache
  })

  var traffic = (visit.requests.size - cached).with_noun("request", "requests")
  if unchanged > 0 { traffic.add(" ({unchanged.with_commas()} not modified)") }
  if cached > 0 { traffic.add(", {cached.with_commas()} from the cache") }

  var rows: List<List<Text>> = [["chain", "request", "bytes", "queued", "round trip", "transfer"]]
  for leg in loading.chain {
    request = visit.requests[leg.request]
    rows.push([
      screen.reads[request.read].name,
      request.path,
      if request.reply.is_from_cache { "cached" } else { leg.timing.bytes.with_commas() },
      span(leg.ready, leg.timing.sent),
      span(leg.timing.sent, leg.timing.first_byte),
      span(leg.timing.first_byte, leg.timing.arrived),
    ])
  }

  time = "{span(0, loading.time)} (budget {allowed.ms().with_commas()} ms)"
  line("  {title} visit: {time}, {traffic}, {bytes.with_commas()} bytes")
    + indented_table(rows, [:left, :left, :right, :right, :right, :right])
}

pub fn of_savings(screen: Screen, savings: Savings) -> Text {
  var text = ""
  if not savings.fields.is_empty() {
    var rows: List<List<Text>> = [["read", "field", "JSON bytes", "first", "repeat"]]
    for unused in savings.fields {
      name = screen.reads[unused.read].name
      rows.push([
        name,
        unused.field.text(),
        unused.json_bytes.with_commas(),
        ms(unused.saving.first),
        ms(unused.saving.repeat),
      ])
    }

    text.add(line("  Unused fields, and what dropping each would save:"))
    text.add(indented_table(rows, [:left, :left, :right, :right, :right]))
  }

  if savings.unlisted > 0 {
    more = savings.unlisted.with_noun("other unused field", "other unused fields")
    text.add(line("    and {more}, which a larger --fields would list"))
  }

  if not savings.suggestions.is_empty() {
    var rows: List<List<Text>> = [["change", "first", "repeat"]]
    for one in savings.suggestions {
      rows.push([describe(screen, one.change), ms(one.saving.first), ms(one.saving.repeat)])
    }

    text.add(line("  Changes, and what each would save by itself:"))
    text.add(indented_table(rows, [:left, :right, :right]))
  }

  text
}

// A saving is rounded down, so that it's never overstated.
fn ms(saving: Int) -> Text { "{saving.floor_div(1000).with_commas()} ms" }

fn describe(screen: Screen, change: Change) -> Text {
  match change {
    :reshape(:trim(position)) => "trim the unused fields of {screen.reads[position].name}"
    :reshape(:batch(positions)) =>
      "batch {positions.map(at => screen.reads[at].name).join(", ")} into one request"
    :reshape(:embed(position, host)) =>
      "embed {screen.reads[position].name} in {screen.reads[host].name}"
    :reshape(:trim_all) => "trim every unused field"
    :reshape(:one_response) => "send all that's required as one trimmed response"
    :ask_once(position) => "ask once for each path of {screen.reads[position].name}"
    :cache(position) => "let {screen.reads[position].name} be cached"
  }
}

// Lists the screens that never loaded, and then the others from the slowest.
pub fn summary(screens: [Screen], verdicts: [Verdict]) -> Text {
  require screens.size == verdicts.size

  var rows: List<List<Text>> = [["screen", "first", "repeat", "result"]]
  order = List
    .filled_by(screens.size, index => index)
    .sorted_by(
      index => verdicts[index].times().map(times => -times.first.time) else Int.min_value()
    )
  for index in order {
    times = verdicts[index].times()
    rows.push([
      screens[index].name,
      times.map(both => span(0, both.first.time)) else "-",
      times.map(both => span(0, both.repeat.time)) else "-",
      label(verdicts[index]),
    ])
  }

  passed = verdicts.count(verdict => verdict is :passed(_))
  "\n{passed} of {screens.size.with_noun("screen", "screens")} passed\n"
    + indented_table(rows, [:left, :right, :right, :left])
}
