const date = "Date: Sat, 09 Jan 2027 08:00:00 GMT"

fn terms_in(head: [u8]) -> Terms {
  now = time.parse("2027-01-09T08:00:00Z") else panic("it's a time")
  terms_of(web.Headers { head: concat([head.replace("\n", "\r\n"), "\r\n"]) }, now)
}

test "these are fresh after 60 seconds, and not after 61" {
  terms = terms_in(
    each(
      "Cache-Control: max-age=61",
      "Cache-Control: private, MAX-AGE=61, must-revalidate",
      "Cache-Control: max-age=100\nAge: 39",
      "Cache-Control: max-age=100\nAge: 39\nAge: 39",
      "Cache-Control: max-age=61\ncache-control: ,max-age=061",
      `Cache-Control: max-age="61"`,
      `Cache-Control: note="\", no-cache, max-age=5", max-age=61, no-cache-here`,
      "Cache-Control: max-age=61, s-maxage=0\nExpires: 0\nDate: soon\nPragma: no-cache\nVary: a, b",
      "Expires: Sat, 09 Jan 2027 08:01:01 GMT\n" + date,
      "Expires: Saturday, 09-Jan-27 08:01:02 GMT\nAge: 1\n" + date,
    )
  )
  expect terms.is_fresh_after(60) and not terms.is_fresh_after(61)
}

test "these are never fresh, though they don't forbid it" {
  terms = terms_in(
    each(
      "Cache-Control: max-age=0\nExpires: Sun, 10 Jan 2027 08:00:00 GMT\n" + date,
      "Cache-Control: max-age\nExpires: Sun, 10 Jan 2027 08:00:00 GMT\n" + date,
      "Cache-Control: s-maxage=999",
      "Cache-Control: max-age=999, max-age=998",
      "Cache-Control: max-age=999\nCache-Control: max-age=soon",
      "Cache-Control: max-age={each("soon", "-1", "+9", "9.5", "", "9 9", "9;public")}",
      `Cache-Control: note="a, max-age=999, b"`,
      "Cache-Control: max-age=999\nAge: {each("999", "old", "-1", "", "1, 2", "1\nAge: 2")}",
      "Cache-Control: max-age={"9".repeat(30)}\nAge: {"9".repeat(31)}",
      "Expires: 0\n" + date,
      "Expires: Sun, 10 Jan 2027 08:00:00 GMT",
      "Expires: Fri, 08 Jan 2027 08:00:00 GMT\n" + date,
      "Expires: Sun, 10 Jan 2027 08:00:00 GMT\nExpires: Mon, 11 Jan 2027 08:00:00 GMT\n" + date,
      "Expires: Sun, 10 Jan 2027 08:00:00 GMT\nDate: Sat, 09 Jan 2027 08:00:01 GMT\n" + date,
      "Last-Modified: Fri, 09 Jan 2026 08:00:00 GMT\n" + date,
    )
  )
  expect not terms.is_fresh_after(0) and not terms.is_forbidden
}

test "these forbid it, whatever the lifetime" {
  line = each(
    "Cache-Control: no-cache",
    "Cache-Control: private , No-Store",
    `Cache-Control: no-cache="set-cookie"`,
    `Cache-Control: note="a, no-store`,
    "Vary: *",
    "Vary: accept\nvary: origin, *",
  )
  terms = terms_in("Cache-Control: max-age=999\n{line}")
  expect terms.is_forbidden and not terms.is_fresh_after(0)
}

test "a line that isn't UTF-8 still counts" {
  line = each("Cache-Control: no-store, a", "Cache-Control: max-age=9", "Age: 1", "Vary: *, a")
  expect not terms_in(concat(["Cache-Control: max-age=999\n", line, [u8(0xff)]])).is_fresh_after(0)
}

test "a lifetime or a wait can be very long" {
  terms = terms_in(
    each(
      "Cache-Control: max-age={"9".repeat(30)}",
      "Expires: Fri, 31 Dec 9999 23:59:59 GMT\n" + date,
    )
  )
  expect terms.is_fresh_after(1 << 36) and not terms.is_fresh_after(Int.max_value())
}
