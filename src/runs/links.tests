// Whole runs that follow the links in responses.
import server/scenarios { Peers, peer_address }
import ../main { with_tool }
import ./apps { AppRead, me, one_screen, passing_rows, photo, run_app }
import ./bank { Bank, page, paths_seen, requests_seen, serve }

with scenarios
with Peers = Bank()

fn serve_photo(value: Str, base: Str = "") {
  serve("{base}/me", [page("\{\"photo\": {value}}")])
  serve("{base}/photos/7.png", [page("GIF89a")])
}

test "a link is timed, and can be embedded" {
  with_tool(arguments => {
    base = each("", "/v1")
    serve_photo("\"{base}/photos/7.png?size=2&sig=a%2Fb#top\"", base)
    rows = passing_rows("{arguments}{base}", one_screen([me, photo]))
    expect rows.has("First visit: 800 ms, 2 requests, 600 bytes")
    expect rows.has("photo /photos/7.png?size=2&sig=a%2Fb 300 0 ms 100 ms 300 ms")
    expect rows.has("home 800 ms 600 ms pass") and rows.has("embed photo in me 300 ms 300 ms")
    expect paths_seen()[..2] == ["{base}/me", "{base}/photos/7.png"]
  })
}

test "a link outside the path of --server isn't taken for the path below it" {
  with_tool(arguments => {
    serve_photo(`"/photos/7.png"`, "/v1")
    serve("/photos/7.png", [page("GIF87a", "Cache-Control: max-age=61")])
    below = AppRead { name: "below", path: "/photos/7.png" }
    _ = passing_rows(
      "SCREENS_TOKEN=placeholder {arguments}/v1",
      one_screen([me, below, photo], wait: 60),
    )
    expect paths_seen()
      == ["/v1/me", "/v1/photos/7.png", "/photos/7.png", "/v1/me", "/v1/photos/7.png"]
    expect requests_seen().all(request => request.header("authorization") == "Bearer placeholder")
  })
}

test "a value that isn't a link to the server fails its read, and nothing is sent" {
  with_tool(arguments => {
    elsewhere = "\"{peer_address("cdn")}/photos/7.png\""
    value: Str = each("7", `""`, `"photos/7.png"`, `"data:image/png;base64,AAAA"`, elsewhere[..])
    serve_photo(value)
    run = run_app(arguments, one_screen([me, photo]))
    expect run.exit_code == 1
    expect run.stdout.contains("  Required read photo failed: the photo of /me ")

    rows = passing_rows(arguments, one_screen([me, AppRead { ..photo, optional: true }]))
    traffic = if value == elsewhere { "2 requests, 16,777,516" } else { "1 request, 300" }
    expect rows.has("First visit: 400 ms, {traffic} bytes")
    expect paths_seen() == List.filled(4, Text("/me"))
  })
}

const payee_list = AppRead { name: "payees", path: "/payees", shows: ["items[].name"] }
const logo_links = AppRead { name: "logos", for_each: "payees.items[].logo", path: `{item}` }

fn serve_logos(lines: Str = "") {
  links: List<Text> = [
    `"/logos/1.png"`,
    "\"{peer_address("bank")}/logos/1.png\"",
    `"/logos/2.png"`,
    "null",
  ]
  items = List.filled_by(4, id => "\{\"id\":{id},\"name\":\"A\",\"logo\":{links[id]}}")
  serve("/payees", [page("\{\"items\":[{items.join(",")}]}", size: 300)])
  for id in 1..=2 { serve("/logos/{id}.png", [page("GIF89a", lines)]) }
}

test "asking once and the cache go by where a link leads, however it's written" {
  with_tool(arguments => {
    serve_logos()
    rows = passing_rows(arguments, one_screen([payee_list, logo_links]))
    expect rows.has("First visit: 1,700 ms, 4 requests, 1,400 bytes")
    expect rows.has("home 1,700 ms 1,100 ms pass")
    expect rows.has("ask once for each path of logos 400 ms 300 ms")
    expect rows.filter(row => row.starts_with("payees items[]"))
      == ["payees items[].id 28 28 ms 0 ms"]

    once = AppRead { ..logo_links, once_per_path: true }
    expect passing_rows(arguments, one_screen([payee_list, once]))
      .has("First visit: 1,300 ms, 3 requests, 1,100 bytes")

    serve_logos("Cache-Control: max-age=86400")
    expect passing_rows(arguments, one_screen([payee_list, logo_links], wait: 60))
      .has("Repeat visit: 300 ms, 1 request (1 not modified), 3 from the cache, 200 bytes")
  })
}
