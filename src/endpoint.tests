import ./samples { api, screen_of, visit_of }
import ./screen { Screen }

const me = `{"name": "me", "path": "/me"}`

// The screen's reads at 1 and 2 have these paths.
fn screen_with(first: Str, second: Str) -> Screen {
  screen_of([
    me,
    "\{\"name\": \"first\", \"path\": \"{first}\"}",
    "\{\"name\": \"second\", \"path\": \"{second}\"}",
  ])
}

fn are_shared(first: Str, second: Str) -> Bool {
  reads = screen_with(first, second).reads
  is_shared(reads[1], reads[2])
}

test are_shared {
  "/users/me", "/users/me/?full=1"  => true
  "/users/me", `/users/{me.id}`     => true
  `/v{me.id}/cards`, "/v2/cards"    => true
  `/cards?for={me.id}/x`, "/cards"  => true
  "/100%", "/100%25"                => true
  "/a%2Fb", "/a/b"                  => false
  "/%7Bid", "/me"                   => false
  "/users/me", "/teams/me"          => false
  `/users/{me.id}`, "/users"        => false
  `/users/{me.id}`, "/users/me/pin" => false
}

type Token = letter | slash | question_mark | value
type Tokens = List<Token> where it.size <= 6
type Value = letter | slash | question_mark | empty

table value_text(value: Value) -> Str {
  :letter        => "a"
  :slash         => "a/a"
  :question_mark => "a?"
  :empty         => ""
}

fn path_of(tokens: Tokens) -> Text {
  "/p"
    + tokens
      .map(token => match token {
        :letter => "a"
        :slash => "/"
        :question_mark => "?"
        :value => `{me.id}`
      })
      .join("")
}

test "whatever a value is, a read shares an endpoint with the path that it really asks for" (
  tokens: Tokens,
  value: Value,
) {
  described = path_of(tokens)
  body = "\{\"id\": \"{value_text(value)}\"}"
  visit = visit_of(screen_with(described, "/other"), [("/me", body)])
  request = visit.requests.first_where(one => one.read == 1) else {
    expect value == :empty
    return
  }

  expect are_shared(described, request.path) and are_shared(request.path, described)
}

test "a brace in a link is no value" {
  expect of_link(api, `/a/{b}`) == [:named(copy "a".bytes), :named(copy `{b}`.bytes)]
}
