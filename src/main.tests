// Each of these tests is a scene, which runs the real main on a simulated network and clock. So a
// wait takes no time and a race can be repeated. The other scenes, and the helpers that they all
// use, are in scenes/.
import json
import tasks
import server/scenarios { checkpoint, close, send_sigterm, wait, write_bytes }
import ./model
import ./scenes/client {
  ask, findings_of, handles_in, lines_of, of_call, only_finding, outcome_of, outcomes, pages_of,
  send, send_only, send_upload, stat, upload,
}

pub fn with_server(scene: fn()) { with_options([], scene) }

pub fn with_options(options: [Str], scene: fn()) {
  scenarios.run(main, settings: ["--port", "8090"] + options, scene)
}

const accounts = "id,branch\n1,a\n2,a\n3,a\n3,b\n"

// ## Tables

test "every client sees an uploaded table" with scenarios {
  with_server(() => {
    expect send_upload("a", "t", "id,town\n1,Leeds\n")
      == [`{"type":"uploaded","call":"u","name":"t","rows":1,"columns":["id","town"]}`]
    expect send("b", "7 tables\n")
      == [`{"type":"tables","call":"7","tables":[{"name":"t","rows":1,"columns":["id","town"]}]}`]
  })
}

test "a bad upload adds nothing, and the connection goes on" with scenarios {
  with_server(() => {
    expect outcomes(send_upload("a", "t", "id,town\n1,Leeds\n2\n")) == ["bad_csv"]
    expect send("a", "1 tables\n") == [`{"type":"tables","call":"1","tables":[]}`]
  })
}

test "of clients that upload under one name at once, just one succeeds" with scenarios {
  with_server(() => {
    replies =
      simulate(only: [], () => tasks.map_index(3, i => send_upload("c{i}", "t", "id\n{i}\n")))
    expect outcomes(replies.flatten()).sorted() == ["name_taken", "name_taken", "uploaded"]
  })
}

test "the server holds 1,000 tables, and a drop makes room for another" with scenarios {
  with_server(() => {
    uploads = List.filled_by(1001, i => "u upload t{i} 2\na\n").join("")
    expect outcomes(send("a", uploads)) == List<Text>.filled(1000, "uploaded") + ["full"]
    expect outcomes(send("a", "1 keys t1000\n2 drop t0\n")) == ["unknown_table", "dropped"]
    expect outcomes(send_upload("a", "t1000", "a\n")) == ["uploaded"]
    expect outcomes(send_upload("a", "t0", "a\n")) == ["full"]
  })
}

// ## Searches

test "keys are streamed from small to large" with scenarios {
  with_server(() => {
    upload("t", accounts)
    expect ask("keys t max_exceptions=1") == [
      `{"type":"progress","call":"s","columns":0}`,
      `{"type":"key","call":"s","table":"t","columns":["id"],"exact":false,"exceptions":1,`
        + `"handle":"key/t@308c21e8e383d9b9e771b38298d1ecf9d4bfdb5b50c1489ba35f098ace28513a/0",`
        + `"sample":[{"row":4,"cells":["3","b"],`
        + `"clashes_with":{"row":3,"cells":["3","a"]}}]}`,
      `{"type":"progress","call":"s","columns":1}`,
      `{"type":"key","call":"s","table":"t","columns":["id","branch"],"exact":true,"exceptions":0,`
        + `"handle":"key/t@308c21e8e383d9b9e771b38298d1ecf9d4bfdb5b50c1489ba35f098ace28513a/0,1",`
        + `"sample":[]}`,
      `{"type":"progress","call":"s","columns":2}`,
      `{"type":"done","call":"s"}`,
    ]
  })
}

test "a search that can't start is refused, and the connection goes on" with scenarios {
  with_server(() => {
    upload("t", accounts)
    expect outcomes(
      send("a", "1 keys other\n2 keys t depth=1\n3 keys t max_columns=-1\n4 tables\n")
    ) == ["unknown_table", "bad_request", "bad_request", "tables"]
  })
}

test "a search's bounds are checked before its table, and its included column after"
    with scenarios {
  with_server(() => {
    expect outcome_of("keys nope including=%zz") == "bad_request"
    expect outcome_of("links nope nope including=n") == "bad_request"
    expect outcome_of("keys nope including=n") == "unknown_table"
    expect outcome_of("tables") == "tables"
  })
}

test "a search gets all of its findings while others are canceled or cut off" with scenarios {
  with_server(() => {
    upload("t", accounts)
    requests = ["x keys t\ns keys t\nx cancel\n", "s keys t\n", "s keys t\nnonsense\n"]
    replies = simulate(only: [], () => tasks.map_index(3, i => send("c{i}", requests[i])))

    alone = ask("keys t")
    expect of_call("s", replies[0]) == alone and replies[1] == alone
    expect outcomes(of_call("x", replies[0])).count(it => it is "canceled" | "done") == 1
  })
}

test "a client that stops reading holds up only its own search, which it can cancel"
    with scenarios {
  with_server(() => {
    upload("t", model.wordy_table())
    send_only("slow", "s keys t\n")
    expect outcomes(ask("keys t")).count(it => it == "key") == 147

    received = outcomes(send("slow", "s cancel\n"))
    expect received.last() == "canceled" and received.count(it => it == "key") < 40
    expect send("slow", "s cancel\n").is_empty()
  })
}

test "a connection may run 16 calls at once" with scenarios {
  with_server(() => {
    upload("t", model.wordy_table())
    starts = List.filled_by(17, i => "{i} keys t\n").join("")
    cancels = List.filled_by(17, i => "{i} cancel\n").join("")
    lines = send("a", starts + cancels)
    expect outcomes(of_call("16", lines)) == ["busy"]
    expect outcomes(lines).count(it => it == "canceled") == 16
  })
}

test "a running call's tag can't be used again" with scenarios {
  with_server(() => {
    upload("t", model.wordy_table())
    expect outcomes(send("a", "s keys t\ns tables\n")).last() == "bad_request"
  })
}

test "quit waits for the connection's calls" with scenarios {
  with_server(() => {
    upload("t", accounts)
    reply = write_bytes("a", "s keys t max_columns=0\nq quit\n", 1s)
    expect outcomes(lines_of(reply.bytes())) == ["progress", "done", "bye"]
    expect reply.is_closed()
  })
}

// ## Exceptions

test "a handle pages through the exceptions, on any connection" with scenarios {
  with_server(() => {
    upload("t", "id\n1\n2\n1\n3\n2\n2\n4\n4\n1\n")
    handle = handles_in(send("a", "s keys t max_exceptions=5\nq quit\n"))[0]
    expect pages_of("b", handle, 2) == [[3, 5], [6, 8], [9]]
    expect pages_of("b", handle, 5) == [[3, 5, 6, 8, 9]]
    expect send("b", "p exceptions {handle} offset=99\n")
      == [`{"type":"page","call":"p","total":5,"rows":[]}`]
    expect outcomes(send("b", "1 exceptions {handle} limit=0\n2 exceptions nonsense\n"))
      == ["bad_request", "bad_request"]
  })
}

test "a dependency is streamed with the rows that spoil it" with scenarios {
  with_server(() => {
    upload("t", "postcode,town\nLS1,Leds\nLS1,Leeds\nLS1,Leeds\nYO1,York\nYO1,York\n")
    lines = ask("dependencies t max_exceptions=1")
    expect outcomes(lines)
      == ["progress", "dependency", "dependency", "progress", "progress", "done"]
    expect lines[1].contains(
      `"columns":["postcode"],"determines":"town","exact":false,"exceptions":1`
    )
    expect lines[1].contains(`[{"row":1,"cells":["LS1","Leds"],"clashes_with":{"row":2,`)
    expect handles_in(lines).map(handle => pages_of("a", handle, 10)) == [[[1]], [[]]]
  })
}

test "a dependency's few exceptions count, even in the middle of a long table" with scenarios {
  rows = List
    .filled_by(10_000, at => at + 1)
    .map(row => "{row % 100}," + if 5001 <= row <= 5003 { "X" } else { "T{row % 10}" })
  with_server(() => {
    upload("towns", "code,town\n" + rows.join("\n"))
    expect findings_of("dependencies towns max_exceptions=2").is_empty()

    search = "dependencies towns max_exceptions=3"
    expect findings_of(search) == [`towns["code"] determines town but for [5001, 5002, 5003]`]
    sample = json.parse(only_finding(search)).at("sample").items()
    expect sample.map(it => it.at("clashes_with").at("row").int()) == [1, 2, 3]
  })
}

test "a link is streamed with the rows that point nowhere" with scenarios {
  with_server(() => {
    upload("people", "name,id\nAnn,1\nAnn,2\nAnn,3\n")
    upload("accounts", "owner\n1\n9\n\n1\n")
    lines = ask("links accounts people max_exceptions=1")
    expect outcomes(lines) == ["progress", "link", "progress", "done"]
    expect lines[1].contains(
      `"table":"accounts","columns":["owner"],"to_table":"people","to_columns":["id"]`
    )
    expect lines[1].contains(`"blank_rows":1,"exact":false,"exceptions":1`)
    expect lines[1].contains(`"sample":[{"row":2,"cells":["9"]}]`)
    expect pages_of("a", handles_in(lines)[0], 10) == [[2]]
  })
}

// ## Sharing and dropping

test "calls of every kind that run at once make each grouping once" with scenarios {
  with_server(() => {
    upload("t", accounts)
    requests = ["s keys t\n", "s dependencies t\n", "s links t t\n"]
    replies = simulate(only: [], () => tasks.map_index(3, i => send("c{i}", requests[i])))
    expect replies.all(lines => outcomes(lines).last() == "done")
    expect pages_of("a", handles_in(replies[0])[0], 10) == [[]]
    expect stat("computed") == 4  // Two columns have four sets.
  })
}

test "a search for links makes no grouping for a column that's empty in every row" with scenarios {
  with_server(() => {
    upload("t", "spare,id,unused,branch / ,1,,a / ,2,,a / ,3,,a / ,3,,b")
    expect findings_of("links t t").is_empty()
    expect stat("computed") == 4  // The two other columns have four sets.
  })
}

test "a table can't be dropped until its search ends, as it does when its client leaves"
    with scenarios {
  request = each("s keys t\n", "s links t t\n")
  with_server(() => {
    upload("t", model.wordy_table())
    send_only("slow", request)
    wait(1s)
    expect outcomes(send("a", "d drop t\n")) == ["in_use"]

    close("slow")
    wait(1s)
    expect outcomes(send("a", "d drop t\nd drop t\n")) == ["dropped", "unknown_table"]
    expect stat("running_calls") == 0 and stat("groupings") == 0 and stat("cached_bytes") == 0
  })
}

test "a drop that races a search either waits its turn or leaves nothing behind" with scenarios {
  with_server(() => {
    upload("t", accounts)
    requests = ["s keys t\n", "d drop t\n"]
    replies = simulate(only: [], () => tasks.map_index(2, i => send("c{i}", requests[i])))
    ends = replies.map(lines => outcomes(lines).last() else "nothing").join(" ")
    expect ends is "done in_use" | "done dropped" | "unknown_table dropped"
    expect stat("groupings") == if ends == "done in_use" { 4 } else { 0 }
  })
}

test "a new table under an old name inherits no findings and no handles" with scenarios {
  with_server(() => {
    upload("t", "id\n1\n2\n")
    handle = handles_in(ask("keys t"))[0]
    _ = send("a", "d drop t\n")
    upload("t", "id\n1\n1\n")
    expect handles_in(ask("keys t")).is_empty()
    expect outcomes(send("a", "p exceptions {handle}\n")) == ["unknown_table"]
  })
}

test "an old handle is refused even if the new upload's hash begins with the same 64 bits"
    with scenarios {
  with_server(() => {
    upload("t", "id\nglkohhjgchpolpaj\n")
    handle = handles_in(ask("keys t"))[0]
    _ = send("a", "d drop t\n")
    upload("t", "id\nnlbaeihficjdgeap\n")
    expect outcomes(send("a", "p exceptions {handle}\n")) == ["unknown_table"]
  })
}

// ## Connections

test "a request that can't be followed closes the connection" with scenarios {
  (request, code) = each(
    ("tables", "bad_request"),
    ("1 eat pears", "bad_request"),
    ("1 upload a/b 3", "bad_request"),
    ("1 upload t -1", "bad_request"),
    ("1 upload t 99999999999999999999", "bad_request"),
    ("1 upload t 67108865", "too_large"),
  )
  with_server(() => {
    reply = write_bytes("a", "{request}\n2 tables\n", 1s)
    expect outcomes([reply.bytes().utf8_lossy()]) == [code]
    expect reply.is_closed()
  })
}

test "a request may have 4,096 bytes, and a longer one closes the connection" with scenarios {
  with_server(() => {
    expect outcomes(send("a", "t stats".pad_end(4096) + "\n")) == ["stats"]

    reply = write_bytes("a", "t stats".pad_end(4097) + "\n", 1s)
    lines = lines_of(reply.bytes())
    expect outcomes(lines) == ["bad_request"] and not lines[0].contains(`"call"`)
    expect reply.is_closed()
  })
}

test "a client that reads nothing for 55 s still gets its whole search" with scenarios {
  with_server(() => {
    upload("t", model.wordy_table())
    send_only("slow", "s keys t\n")
    wait(55s)
    expect stat("running_calls") == 1
    expect send("slow", "") == ask("keys t")
  })
}

test "a client that reads nothing for 60 s is cut off, and its search isn't done" with scenarios {
  request = each("s keys t\n", "s keys t\nq quit\n")
  with_server(() => {
    upload("t", model.wordy_table())
    send_only("slow", request)
    wait(65s)
    expect stat("running_calls") == 0

    reply = write_bytes("slow", "", 1s)
    expect reply.is_closed()
    expect not reply.bytes().contains(`"type":"done"`)
  })
}

test "a client has 60 s to send its first request, and may then be silent" with scenarios {
  with_server(() => {
    _ = send("used", "1 tables\n")
    send_only("silent", "")
    wait(55s)
    expect not write_bytes("silent", "", 1s).is_closed()
    wait(10s)
    expect write_bytes("silent", "", 1s).is_closed()
    expect outcomes(send("used", "2 tables\n")) == ["tables"]
  })
}

test "a shutdown doesn't wait for an idle client" with scenarios {
  with_server(() => {
    expect outcomes(send("a", "1 tables\n")) == ["tables"]
    since = checkpoint()
    send_sigterm()
    expect since.exit_codes() == [0]
    expect checkpoint().at - since.at < 1000
    expect outcomes(send("a", "")) == ["shutting_down"]
  })
}

test "a shutdown doesn't wait for a search, and doesn't call it done" with scenarios {
  request = each("s keys t\n", "s keys t\nq quit\n")
  with_server(() => {
    upload("t", model.wordy_table())
    send_only("slow", request)
    wait(1s)
    since = checkpoint()
    send_sigterm()
    expect since.exit_codes() == [0]
    expect not send("slow", "").any(line => line.contains(`"type":"done"`))
  })
}
