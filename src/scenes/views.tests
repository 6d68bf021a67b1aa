// Making, searching and dropping views.
import json
import tasks
import server/scenarios { wait, write_bytes }
import /src/main { with_server }
import /src/model
import ./client {
  ask, findings_of, handles_in, lines_of, of_call, only_finding, outcome_of, outcomes, pages_of,
  send, send_only, send_upload, stat, upload, view,
}

const people = "id,ni / 1, / 2,A / 3, / 4,B / 5,A / 6,"
const with_ni = `p people {"filled":["ni"],"without":["id"]}`
const acct = "no,status,product,rate / 1,C,S,9 / 2,A,S,2 / 3,A,S,9 / 4,A,L,5 / 5,A,L,5 / 6,X,L,7"

test "the next request can use a view, and every client sees it listed" with scenarios {
  with_server(() => {
    upload("t", "id,town / 1,New  York / 2,Leeds")
    definition = `{ "where": {"town": ["New  York"]} }`
    lines = send("a", " 1  view\tv  t  {definition} \r\n2 keys v\n")
    expect lines[0]
      == `{"type":"view","call":"1","name":"v","of":"t","rows":1,"columns":["id","town"]}`
    expect outcomes(lines[1..]) == ["key", "progress", "done"]
    expect send("b", "3 tables\n") == [
      `{"type":"tables","call":"3","tables":[{"name":"t","rows":2,"columns":["id","town"]},`
        + `{"name":"v","of":"t","rows":1,"columns":["id","town"],`
        + `"definition":{"where":{"town":["New  York"]}}}]}`,
    ]
  })
}

test "a cleaned column is linked, and none to itself through a view" with scenarios {
  with_server(() => {
    upload("cust", `id,ref / 1,NULL / 2,001 / 3," NULL " / 4,"2 " / 5,09`)
    definition = `{"trim": ["*"], "unpad": ["ref"], "empty": {"*": ["NULL"]}}`
    expect send("a", "v view c cust {definition}\n")
      == [`{"type":"view","call":"v","name":"c","of":"cust","rows":5,"columns":["id","ref"]}`]
    for to in ["c", "cust"] {
      expect findings_of("links c {to} max_exceptions=1")
        == [`c["ref"] points to ` + to + `["id"] but for [5] and 2 blanks`]
      expect only_finding("links c {to} max_exceptions=1")
        .contains(`"sample":[{"row":5,"cells":["5","09"]}]`)
    }

    expect findings_of("links cust cust max_exceptions=1").is_empty()
  })
}

test "a column is known by its place in the upload, and not by its place in a view" with scenarios {
  with_server(() => {
    for name in ["staff", "twin"] { upload(name, "manager,id / 1,1 / 1,2 / 2,3") }
    _ = view(`ids staff {"without":["manager"]}`)
    _ = view(`managers staff {"without":["id"]}`)
    expect findings_of("links managers ids")
      == [`managers["manager"] points to ids["id"] but for [] and 0 blanks`]
    expect findings_of("links ids staff").is_empty()
    expect findings_of("links ids twin")
      == [`ids["id"] points to twin["id"] but for [] and 0 blanks`]
  })
}

test "a key of several columns isn't linked to itself through a view" with scenarios {
  with_server(() => {
    upload("t", "kind,branch,no / x,a,1 / x,a,2 / x,b,1")
    _ = view(`v t {"without":["kind"]}`)
    expect findings_of("links v t").is_empty() and findings_of("links t v").is_empty()
  })
}

test "a column that's unique where it's filled in is a key of a view, and is linked to"
    with scenarios {
  with_server(() => {
    upload("people", people)
    expect send("a", "v view {with_ni}\n")
      == [`{"type":"view","call":"v","name":"p","of":"people","rows":3,"columns":["ni"]}`]
    expect findings_of("keys p max_exceptions=1") == [`p["ni"] is a key but for [5]`]

    key = only_finding("keys p max_exceptions=1")
    rows = `[{"row":5,"cells":["5","A"],"clashes_with":{"row":2,"cells":["2","A"]}}]`
    expect key.contains(`"sample":` + rows)
    expect send("a", "e exceptions {handles_in([key])[0]}\n")[0].contains(`"rows":` + rows)

    upload("claims", "ni / B / A / C")
    expect findings_of("links claims p max_exceptions=1")
      == [`claims["ni"] points to p["ni"] but for [3] and 0 blanks`]
    expect findings_of("links claims people max_exceptions=1").is_empty()
  })
}

test "a view may choose rows by a column that it leaves out, and may have none" with scenarios {
  with_server(() => {
    upload("acct", acct)
    expect view(`open acct {"without":["no","status"],"where":{"status":["A"]}}`) == 4
    expect findings_of("dependencies open max_exceptions=1") == [
      `open["product"] determines rate but for [3]`,
      `open["rate"] determines product but for []`,
    ]
    expect ask("dependencies open max_exceptions=1")[1]
      .contains(`[{"row":3,"cells":["3","A","S","9"],"clashes_with":{"row":2,`)

    expect view(`none acct {"where":{"status":["Z"]}}`) == 0
    expect findings_of("keys none") == ["none[] is a key but for []"]
  })
}

test "in filled, where and without, * is just a column's name" with scenarios {
  with_server(() => {
    upload("star", "*,n / x,1 / ,2 / y,")
    expect ask(`view sv star {"filled":["*"],"without":["*"]}`)
      == [`{"type":"view","call":"s","name":"sv","of":"star","rows":2,"columns":["n"]}`]
    expect findings_of("keys sv") == [`sv["n"] is a key but for []`]
    expect ask(`view sw star {"where":{"*":["y"]}}`)
      == [`{"type":"view","call":"s","name":"sw","of":"star","rows":1,"columns":["*","n"]}`]
  })
}

test "numbers that differ only by padding clash in a view, and not in its table" with scenarios {
  with_server(() => {
    upload("n", "v / 000 / 0 / -07 / -7 / 0A / A / 007 / 7")
    expect view(`n1 n {"unpad":["v"]}`) == 8
    expect findings_of("keys n1 max_exceptions=2") == [`n1["v"] is a key but for [2, 8]`]
    expect only_finding("keys n1 max_exceptions=2").contains(
      `[{"row":2,"cells":["0"],"clashes_with":{"row":1,"cells":["000"]}},`
        + `{"row":8,"cells":["7"],"clashes_with":{"row":7,"cells":["007"]}}]`
    )
    expect findings_of("keys n") == [`n["v"] is a key but for []`]
    expect view(`n2 n {"filled":["v"],"empty":{"v":["00"]},"unpad":["v"]}`) == 6
    expect view(`n3 n {"unpad":["v"],"where":{"v":["07"]}}`) == 2
  })
}

test "a view of every row uses its table's groupings, and leaves them when it's dropped"
    with scenarios {
  definition = each(`{"without":["status"]}`, `{"without":["status"],"filled":["rate"]}`)
  with_server(() => {
    upload("acct", acct)
    keys = findings_of("keys acct")
    computed = stat("computed")
    _ = view("slim acct {definition}")
    expect findings_of("keys slim") == [`slim["no"] is a key but for []`]
    expect stat("computed") == computed and outcome_of("drop slim") == "dropped"
    expect findings_of("keys acct") == keys and stat("computed") == computed
  })
}

test "a table and its views that are searched at once share the columns that aren't cleaned"
    with scenarios {
  with_server(() => {
    upload("t", "code,id,branch / 0,1,a / 00,1,a / 0,2,a / 0,1,b")
    _ = view(`v t {"unpad":["code"]}`)
    _ = view(`w t {"without":["code"]}`)
    requests = ["s keys t\n", "s keys v\n", "s dependencies w\n"]
    replies = simulate(only: [], () => tasks.map_index(3, i => send("c{i}", requests[i])))
    expect replies.map(lines => handles_in(lines).size) == [1, 0, 0]

    // The table has eight sets. In v, `code` is constant, so no larger set has it.
    expect stat("computed") == 9
    expect outcome_of("drop v") == "dropped" and stat("groupings") == 8
  })
}

test "a view keeps its table, and its handles work only on the same upload and definition"
    with scenarios {
  with_server(() => {
    upload("people", people)
    _ = view(with_ni)
    handle = handles_in([only_finding("keys p max_exceptions=1")])[0]
    expect send("a", "d drop people\n")
      == [`{"type":"error","call":"d","code":"in_use","message":"people has the view p"}`]

    expect outcome_of("drop p") == "dropped"
      and outcome_of("exceptions {handle}") == "unknown_table"
    for other in [`p people {}`, "{with_ni} "] {
      _ = view(other)
      expect outcome_of("exceptions {handle}") == "unknown_table"
        and outcome_of("drop p") == "dropped"
    }

    _ = view(with_ni)
    expect pages_of("b", handle, 10) == [[5]]
    expect outcome_of("drop p") == "dropped" and outcome_of("drop people") == "dropped"
    expect stat("groupings") == 0

    // These uploads differ only in a row that the view doesn't keep.
    upload("people", "{people} / 7,")
    _ = view(with_ni)
    expect outcome_of("exceptions {handle}") == "unknown_table"
  })
}

test "a view that's refused makes nothing, and the connection goes on" with scenarios {
  with_server(() => {
    upload("cust", "id,ref / 1,2")
    upload("acct", acct)
    _ = view(`c cust {}`)
    listed = send("a", "t tables\n")
    expect outcome_of(`view x nope {}`) == "unknown_table"
    expect outcome_of(`view c cust {}`) == "name_taken"
    expect outcome_of(`view acct cust {}`) == "name_taken"
    expect outcomes(send_upload("a", "c", "id\n")) == ["name_taken"]
    for arguments in [
      `x c {}`,
      `x cust {`,
      `x cust []`,
      `x cust {"strip":["id"]}`,
      `x cust {"trim":["Id"]}`,
      `x cust {"trim":"id"}`,
      `x cust {"trim":["id"],"trim":["ref"]}`,
      `x cust {"where":{"id":[1]}}`,
      `x cust {"without":["id","ref"]}`,
      `x/y cust {}`,
      `x cust`,
      `x`,
    ] {
      expect outcomes(of_call("r", send("a", "r view {arguments}\n"))) == ["bad_request"]
    }

    not_utf8 = concat([`r view x cust {"empty":{"id":["`, [0xff], "\"]}}\n"])
    expect outcomes(lines_of(write_bytes("a", not_utf8, 1s).bytes())) == ["bad_request"]
    expect send("a", "t tables\n") == listed
  })
}

test "a view with several faults is refused for its table, then its name, then its definition"
    with scenarios {
  with_server(() => {
    for name in ["staff", "star"] { upload(name, "id / 1") }
    expect outcome_of(`view staff nope {`) == "unknown_table"
    expect outcome_of(`view staff star {`) == "name_taken"
    expect outcome_of(`view fresh star {`) == "bad_request"
    expect outcome_of("tables") == "tables"
  })
}

test "views count toward the 1,000 tables" with scenarios {
  with_server(() => {
    upload("t", "a / 1")
    requests = List.filled_by(1000, i => "v view v{i} t \{}\n").join("")
    expect outcomes(send("a", requests)) == List<Text>.filled(999, "view") + ["full"]
    expect outcomes(send_upload("a", "u", "a\n")) == ["full"]
    expect outcome_of("drop v0") == "dropped" and view(`v999 t {}`) == 1
  })
}

test "only a call that's reading a view keeps it from being dropped" with scenarios {
  (request, outcome) = each(
    ("keys v", "in_use"),
    ("links t v", "in_use"),
    ("keys t", "dropped"),
    ("keys other", "dropped"),
  )
  with_server(() => {
    upload("t", model.wordy_table())
    _ = view(`v t {}`)
    _ = view(`other t {}`)
    send_only("slow", "s {request}\n")
    wait(1s)
    expect stat("running_calls") == 1 and outcome_of("drop v") == outcome
  })
}

test "a view that races its table's replacement is of the table that's there, or is refused"
    with scenarios {
  with_server(() => {
    upload("t", "id / 1")
    requests = ["v view v t \{}\n", "d drop t\nu upload t 7\nid\n1\n2\n"]
    replies = simulate(only: [], () => tasks.map_index(2, i => send("c{i}", requests[i])))
    ends = outcomes(replies.flatten()).join(" ")
    rows =
      json.parse(send("a", "t tables\n")[0]).at("tables").items().map(it => it.at("rows").int())
    expect ("{ends} {rows}") is "view in_use name_taken [1, 1]" | "view dropped uploaded [2, 2]"
      | "unknown_table dropped uploaded [2]"
  })
}
