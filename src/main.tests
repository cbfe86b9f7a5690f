// The command itself: its options, its exit codes and a whole report.
//
// These tests, and those in runs/, run the real main against a fake server on a simulated network.
// runs/ has a file for each subject. A test fills the server with `serve`, from runs/bank.tests,
// and runs a description with `run_app`, from runs/apps.tests.
import json
import server/scenarios {
  CommandResult, Peers, peer_address, run_command, start_command, write_file,
}
import ./runs/apps {
  App, AppRead, AppScreen, me, no_server, one_screen, run_app, showing, write_app,
}
import ./runs/bank { Bank, requests_seen }
import ./runs/fixtures { cards_app, serve_cards }

with scenarios
with Peers = Bank()

// The scene is given the arguments that run the tool on app.json, against the bank.
pub fn with_tool(scene: fn(Str)) {
  arguments = "app.json --server {peer_address("bank")}"
  scenarios.run(main, autostart: false, () => scene(arguments))
}

const whole_report: Str = embed "../test/report.txt"

test "the whole report" {
  with_tool(arguments => {
    serve_cards()
    expect run_app(arguments, cards_app) == CommandResult { stdout: whole_report }
  })
}

test "a screen that's over its budget exits with 1" {
  with_tool(arguments => {
    serve_cards()
    var app = cards_app
    edit home = app.screens[1]
    if each(false, true) { home.repeat_budget_ms = 300 } else { home.budget_ms = 300 }
    run = run_app(arguments, app)
    expect run.exit_code == 1 and run.stdout.contains("home: FAIL, over budget")
    expect run.stdout.contains("rates: pass")
  })
}

test "the token and the headers go with every read, and the token isn't printed" {
  with_tool(arguments => {
    serve_cards()
    run = run_app("SCREENS_TOKEN=placeholder-token {arguments}", cards_app)
    expect run.exit_code == 0 and not run.stdout.contains("placeholder-token")
    expect requests_seen().size == 12
    for request in requests_seen() {
      expect request.header("authorization") == "Bearer placeholder-token"
      expect request.header("accept-language") == "sw"
    }
  })
}

test "a bad description or option exits with 2, before anything is sent" {
  with_tool(arguments => {
    write_app(cards_app)
    expect run_command("app.json").exit_code == 2
    expect run_command("app.json --server {each("ftp://x", "ftp://127.0.0.1:9")}")
      == CommandResult {
        exit_code: 2,
        stderr: "screens: --server has to be an http:// or https:// address\n",
      }

    expect run_command("app.json --server http://x/a/../b").stderr
      .starts_with("screens: --server can't have")
    expect run_command("{arguments} --timeout 0s").exit_code == 2
    expect run_command("{arguments} --fields 0").exit_code == 2
    expect run_command("SCREENS_TOKEN=placeholder app.json --server http://10.0.0.1").stderr
      .contains("is only sent by https or to this machine")
    expect run_command(arguments.replace("app.json", "nothing.json")).exit_code == 2

    var app = cards_app
    app.screens[1].reads[1].path = `/users/{you.id}/cards`
    expect run_app(arguments, app) == CommandResult {
      exit_code: 2,
      stderr: "screens: app.json: screen home: read cards: no read above it is named you\n",
    }

    expect requests_seen().is_empty()
  })
}

test "a description that makes no sense exits with 2, and says why" {
  with_tool(_ => {
    home = AppScreen { reads: [me] }
    card = AppRead { name: "card", path: `/cards/{me.id}` }
    (app, why): (App, Str) = each(
      (App { screens: [home, home] }, "two screens are named home"),
      (one_screen([card, me]), "no read above it is named me"),
      (one_screen([AppRead { ..me, optional: true }]), "no required read"),
    )
    run = run_app(no_server, app)
    expect run.exit_code == 2 and run.stdout == "" and run.stderr.contains(why)
  })
}

test "a misspelled key exits with 2, and the right one is named" {
  with_tool(_ => {
    write_file(
      "app.json",
      json.encode(one_screen([showing("me", "/me", ["name"])])).replace("shows", "show"),
    )
    run = run_command(no_server)
    expect run.exit_code == 2 and run.stdout == "" and run.stderr.contains("shows")
  })
}

table Refused   | header: Str     | value: Str        | advice: Str {
  cookie        | "cookie"        | "session=abc"     | "SCREENS_TOKEN"
  authorization | "Authorization" | "Bearer abc"      | "SCREENS_TOKEN"
  host          | "host"          | "api.example.com" | "--server"
  range         | "range"         | "bytes=0-9"       | "measured"
}

test "a header that can't be sent is refused with what to use instead, and without its value" {
  with_tool(arguments => {
    header = each(Refused.all)
    headers = Map.of_pairs([(Text(header.header), Text(header.value))])
    run = run_app(arguments, App { ..cards_app, headers })
    expect run.exit_code == 2 and run.stdout == ""
    expect run.stderr.contains(header.advice) and not run.stderr.contains(header.value)
  })
}

test "a bad repeat_after_s or once_per_path exits with 2, and is named" {
  with_tool(arguments => {
    // An App can't hold these values.
    plain = `{"name": "me", "path": "/me"}`
    cards =
      `{"name": "cards", "for_each": "me.cards[]", "path": "/cards/{item}", "once_per_path": "yes"}`
    (top, own, reads, key): (Str, Str, Text, Str) = each(
      (`"repeat_after_s": -1, `, "", plain, "repeat_after_s"),
      ("", `"repeat_after_s": 1.5, `, plain, "repeat_after_s"),
      ("", "", `{"name": "me", "path": "/me", "once_per_path": true}`, "once_per_path"),
      ("", "", "{plain}, {cards}", "once_per_path"),
    )
    write_file(
      "app.json",
      "\{{top}\"screens\": [\{\"name\": \"home\", \"budget_ms\": 1000, {own}\"reads\": [{reads}]}]}",
    )
    run = run_command(arguments)
    expect run.exit_code == 2 and run.stdout == "" and run.stderr.contains(key)
  })
}

test "a report that can't be written exits with 3" {
  with_tool(arguments => {
    serve_cards()
    write_app(cards_app)
    process = start_command(arguments)
    process.close_output()
    expect process.wait_for_exit(1m) == 3
  })
}
