fn found(path: Str, body: Str) -> Text? {
  document = json.parse(body) catch _ { panic("the test's JSON is valid") }
  wanted = parse(path) else panic("the test's field is valid")
  (try wanted.find(document.root())).map(node => node.json()).join(" ")
}

test "a field is a path of members and list items" {
  expect parse("") == Field {}
  expect parse("a.b[].c[12]")
    == Field { steps: [:member("a"), :member("b"), :items, :member("c"), :item(12)] }
  expect parse("[][].é") == Field { steps: [:items, :items, :member("é")] }
  expect parse(`a\.b\[`) == Field { steps: [:member("a.b[")] }
}

test "a malformed field is refused" {
  text = each(".", ".a", "a.", "a..b", "a[", "a]", "a[x]", "a[-1]", "a[1", "a[]b", "a.[]", `a\`)
  expect parse(text) is none
  expect parse("a[99999999999999999999]") is none
}

test "a field reads back as it's written" (wanted: Field) {
  expect parse(wanted.text()) == wanted or wanted.steps.has(:member(""))
}

test "a field finds its values in order" {
  body = `{"rows": [{"id": 1, "tags": ["a", "b"]}, {"id": 2.50, "tags": ["c"]}]}`
  expect found("rows[].id", body) == "1 2.50"
  expect found("rows[].tags[]", body) == `"a" "b" "c"`
  expect found("rows[1].tags", body) == `["c"]`
  expect found("", "7") == "7"
}

test "nulls, empty lists and members that some items lack give no values" {
  expect found("[].id", `[{"id": 1}, {"id": null}, {}, null]`) == "1"
  expect found("rows[].id", `{"rows": []}`) == ""
  expect found("rows[3].id", `{"rows": [{"id": 1}]}`) == ""
  expect found("card.id", `{"card": null}`) == ""
}

test "a field that's nowhere, or has another shape, isn't found" {
  body = `{"rows": [{"id": 1}], "card": {"id": 2}}`
  expect found(each("row", "rows[].ID", "rows.id", "card[]", "card[0]", "card.id.x"), body) is none
}
