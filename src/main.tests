// These tests run the real main on a simulated network and clock, so a wait takes no time and a
// race can be repeated.
import json
import tasks
import server/scenarios { checkpoint, send_sigterm, write_bytes }

fn with_server(scenario: fn()) { scenarios.run(main, settings: ["--port", "8090"], scenario) }

// Sends text on the named connection, which stays open, and returns the lines that arrive.
fn send(connection: Str, text: Str) -> List<Text> {
  write_bytes(connection, text, 1s).bytes().utf8_lossy().lines().map(line => line)
}

fn upload(connection: Str, name: Str, csv: Str) -> List<Text> {
  send(connection, "u upload {name} {csv.size}\n{csv}")
}

// Returns each line's type, or for an error its code.
fn outcomes(lines: [Text]) -> List<Text> {
  lines.map(line => {
    reply = json.parse(line)
    reply.at("code").opt_text() else reply.at("type").text()
  })
}

// ## Tables

test "every client sees an uploaded table" with scenarios {
  with_server(() => {
    expect upload("a", "t", "id,town\n1,Leeds\n")
      == [`{"type":"uploaded","call":"u","name":"t","rows":1,"columns":["id","town"]}`]
    expect send("b", "7 tables\n")
      == [`{"type":"tables","call":"7","tables":[{"name":"t","rows":1,"columns":["id","town"]}]}`]
  })
}

test "a bad upload adds nothing, and the connection goes on" with scenarios {
  with_server(() => {
    expect outcomes(upload("a", "t", "id,town\n1,Leeds\n2\n")) == ["bad_csv"]
    expect send("a", "1 tables\n") == [`{"type":"tables","call":"1","tables":[]}`]
  })
}

test "of clients that upload under one name at once, just one succeeds" with scenarios {
  with_server(() => {
    replies = simulate(only: [], () => tasks.map_index(3, i => upload("c{i}", "t", "id\n{i}\n")))
    expect outcomes(replies.flatten()).sorted() == ["name_taken", "name_taken", "uploaded"]
  })
}

// ## Connections

test "a request that can't be followed closes the connection" with scenarios {
  (request, code) = each(
    ("tables", "bad_request"),
    ("1 eat pears", "bad_request"),
    ("1 upload a/b 3", "bad_request"),
    ("1 upload t -1", "bad_request"),
    ("1 upload t 99999999999999999999", "bad_request"),
    ("1 upload t 67108865", "too_large"),
  )
  with_server(() => {
    reply = write_bytes("a", "{request}\n2 tables\n", 1s)
    expect outcomes([reply.bytes().utf8_lossy()]) == [code]
    expect reply.is_closed()
  })
}

test "a shutdown doesn't wait for an idle client" with scenarios {
  with_server(() => {
    expect outcomes(send("a", "1 tables\n")) == ["tables"]
    since = checkpoint()
    send_sigterm()
    expect since.exit_codes() == [0]
    expect checkpoint().at - since.at < 1000
    expect outcomes(send("a", "")) == ["shutting_down"]
  })
}
