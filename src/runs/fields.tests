// Whole runs that list unused fields, or warn of a shown one that no response has.
import server/scenarios { CommandResult, Peers }
import ../main { with_tool }
import ./apps { AppRead, me, one_screen, passing_rows, photo, run_app, several_screens, showing }
import ./bank { Bank, page, serve }
import ./fixtures { cards_app, payees, serve_cards }

with scenarios
with Peers = Bank()

// Returns the read and the name of each unused field that's listed, on any screen.
fn unused_in(run: CommandResult) -> List<Text> {
  var listed = List<Text>()
  for section in run.stdout.split_text("  Unused fields").list()[1..] {
    for row in section.lines()[2..] {
      if not row.starts_with("    ") { break }
      listed.push(row.words().list()[..2].join(" "))
    }
  }

  listed.sorted()
}

test "a field that a later screen shows through a link isn't unused" {
  with_tool(arguments => {
    serve("/users/7", [page(`{"id": 7, "name": "A", "phone": 1}`)])
    serve("/me", [page(`{"user": "/users/7"}`)])
    app = several_screens([
      [showing("user", "/users/7", ["name"])],
      [me, showing("user", `{me.user}`, ["phone"])],
      [showing("user", "/users/7", [])],
    ])
    rows = passing_rows(arguments, app).map(row => row.words().list().first_items(2).join(" "))
    expect rows.filter(
      row => row.ends_with(": pass") or (row.starts_with("user ") and not row.has('/'))
    ) == ["s0: pass", "user id", "s1: pass", "user id", "s2: pass", "user id"]
  })
}

test "links to two accounts share their fields" {
  with_tool(arguments => {
    serve("/me", [page(`{"account":"/accounts/1","savings":"/accounts/2"}`)])
    for id in 1..=2 {
      serve("/accounts/{id}", [page(`{"name":"A","statement":"/statements/1","terms":"x"}`)])
    }

    serve("/statements/1", [page(`{}`)])
    app = one_screen([
      me,
      showing("a", `{me.account}`, ["name"]),
      showing("b", `{me.savings}`, []),
      AppRead { name: "c", path: `{b.statement}` },
    ])
    expect unused_in(run_app(arguments, app)) == ["a terms", "b terms"]
  })
}

const payment = `{"cents":1,"memo":"m","terms":"x"}`

test "two screens share the fields of a link that leads to a new id each time" {
  with_tool(arguments => {
    serve("/me", List.filled_by(4, id => page("\{\"latest\":\"/pay/{id}\"}")))
    for id in 0..4 { serve("/pay/{id}", [page(payment)]) }
    app = several_screens([
      [me, showing("a", `{me.latest}`, ["cents"])],
      [me, showing("b", `{me.latest}`, ["memo"])],
    ])
    expect unused_in(run_app(arguments, app)) == ["a terms", "b terms"]
  })
}

test "described paths share their fields just if the segments that differ both have a digit" {
  with_tool(arguments => {
    for path in ["p_7f", "8", "ann", "bo", "a b", "1"] { serve("/payees/{path}", [page(payment)]) }
    for path in ["/cards/1", "/v1/me", "/v2/me"] { serve(path, [page(payment)]) }
    (one, other, is_shared) = each(
      ("/payees/p_7f", "/payees/%38", true),
      ("/v1/me", "/v2/me", true),
      ("/payees/ann", "/payees/bo", false),
      ("/payees/a%20b", "/payees/1", false),
      ("/payees/1", "/cards/1", false),
    )
    app = several_screens([[showing("a", one, ["cents"])], [showing("b", other, ["memo"])]])
    expect unused_in(run_app(arguments, app)).join(", ")
      == if is_shared { "a terms, b terms" } else { "a memo, a terms, b cents, b terms" }
  })
}

test "a picture with a digit in its name hides no unused field of a path without one" {
  with_tool(arguments => {
    serve("/me", [page(`{"photo":"/7.png","terms":"x"}`)])
    serve("/7.png", [page("GIF89a")])
    expect unused_in(run_app(arguments, one_screen([showing("me", "/me", []), photo])))
      == ["me terms"]
  })
}

test "a shown field that no response has is pointed out, and --fields shortens the list" {
  with_tool(arguments => {
    serve_cards()
    var app = cards_app
    app.screens[1].reads[0].shows = ["nmae"]
    expect run_app("{arguments} --fields {Int.max_value()}", app).stdout.contains("JSON bytes")
    run = run_app("{arguments} --fields 1", app)
    expect run.exit_code == 0
    expect run.stdout.contains("  Warning: me shows nmae, but no response has it\n")
    expect run.stdout.contains("    and 1 other unused field, which a larger --fields would list\n")
  })
}

// Returns the warnings for payees that are Ann and Bo, with these members on each visit.
fn warnings_for(arguments: Str, shown: Str, ids: [Str], ann: [Str], bo: Str) -> List<Text> {
  serve("/payees", ids.map(list => page("\{\"ids\":{list}}")))
  serve("/payees/1", ann.map(member => page("\{\"name\":\"Ann\",{member}}")))
  serve("/payees/2", [page("\{\"name\":\"Bo\",{bo}}")])
  app = one_screen([
    showing("list", "/payees", []),
    AppRead { ..showing("payees", `/payees/{item}`, ["name", shown]), for_each: "list.ids[]" },
  ])
  run = run_app(arguments, app)
  expect run.exit_code == 0
  run.stdout.lines().filter(line => line.contains("Warning")).map(line => Text(line))
}

const city = `"address":{"city":"Kisumu"}`
const no_address = `"address":null`

test "a null, an empty list or an empty first visit doesn't hide a misnamed field" {
  with_tool(arguments => {
    (shown, ids, ann, bo): (Str, List<Str>, Str, Str) = each(
      ("address.town", ["[1,2]"], city, no_address),
      ("address.town", ["[]", "[1]"], city, no_address),
      ("cards[].lable", ["[1,2]"], `"cards":[{"label":"x"}]`, `"cards":[]`),
    )
    expect warnings_for(arguments, shown, ids, [ann], bo)
      == ["  Warning: payees shows {shown}, but no response has it"]
  })
}

test "there's no warning if every address is null, or the repeat has the field" {
  with_tool(arguments => {
    town = `"address":{"city":"Kisumu","town":"K"}`
    (ann, bo): (List<Str>, Str) =
      each(([no_address], no_address), ([city, town], no_address), ([city, town], city))
    expect warnings_for(arguments, "address.town", ["[1,2]"], ann, bo) == []
  })
}
