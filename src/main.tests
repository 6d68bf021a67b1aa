// These tests run the real main on a simulated network and clock, so a wait takes no time and a
// race can be repeated.
import json
import tasks
import server/scenarios { checkpoint, close, send_sigterm, wait, write_bytes }
import ./model
import ./scenes/client {
  ask, findings_of, groupings_made_by, handles_in, lines_of, of_call, only_finding, outcome_of,
  outcomes, pages_of, replies_to, send, send_only, send_upload, stat, upload, view,
}

pub fn with_server(scene: fn()) { with_options([], scene) }

pub fn with_options(options: [Str], scene: fn()) {
  scenarios.run(main, settings: ["--port", "8090"] + options, scene)
}

// ## Tables

test "every client sees an uploaded table" with scenarios {
  with_server(() => {
    expect send_upload("a", "t", "id,town\n1,Leeds\n")
      == [`{"type":"uploaded","call":"u","name":"t","rows":1,"columns":["id","town"]}`]
    expect send("b", "7 tables\n")
      == [`{"type":"tables","call":"7","tables":[{"name":"t","rows":1,"columns":["id","town"]}]}`]
  })
}

test "a bad upload adds nothing, and the connection goes on" with scenarios {
  with_server(() => {
    expect outcomes(send_upload("a", "t", "id,town\n1,Leeds\n2\n")) == ["bad_csv"]
    expect send("a", "1 tables\n") == [`{"type":"tables","call":"1","tables":[]}`]
  })
}

test "of clients that upload under one name at once, just one succeeds" with scenarios {
  with_server(() => {
    replies =
      simulate(only: [], () => tasks.map_index(3, i => send_upload("c{i}", "t", "id\n{i}\n")))
    expect outcomes(replies.flatten()).sorted() == ["name_taken", "name_taken", "uploaded"]
  })
}

test "the server holds 1,000 tables, and a drop makes room for another" with scenarios {
  with_server(() => {
    uploads = List.filled_by(1001, i => "u upload t{i} 2\na\n").join("")
    expect outcomes(send("a", uploads)) == List<Text>.filled(1000, "uploaded") + ["full"]
    expect outcomes(send("a", "1 keys t1000\n2 drop t0\n")) == ["unknown_table", "dropped"]
    expect outcomes(send_upload("a", "t1000", "a\n")) == ["uploaded"]
    expect outcomes(send_upload("a", "t0", "a\n")) == ["full"]
  })
}

// ## Searches

const accounts = "id,branch\n1,a\n2,a\n3,a\n3,b\n"

test "keys are streamed from small to large" with scenarios {
  with_server(() => {
    upload("t", accounts)
    expect ask("keys t max_exceptions=1") == [
      `{"type":"progress","call":"s","columns":0}`,
      `{"type":"key","call":"s","table":"t","columns":["id"],"exact":false,"exceptions":1,`
        + `"handle":"key/t@308c21e8e383d9b9e771b38298d1ecf9d4bfdb5b50c1489ba35f098ace28513a/0",`
        + `"sample":[{"row":4,"cells":["3","b"],`
        + `"clashes_with":{"row":3,"cells":["3","a"]}}]}`,
      `{"type":"progress","call":"s","columns":1}`,
      `{"type":"key","call":"s","table":"t","columns":["id","branch"],"exact":true,"exceptions":0,`
        + `"handle":"key/t@308c21e8e383d9b9e771b38298d1ecf9d4bfdb5b50c1489ba35f098ace28513a/0,1",`
        + `"sample":[]}`,
      `{"type":"progress","call":"s","columns":2}`,
      `{"type":"done","call":"s"}`,
    ]
  })
}

test "a search that can't start is refused, and the connection goes on" with scenarios {
  with_server(() => {
    upload("t", accounts)
    expect outcomes(
      send("a", "1 keys other\n2 keys t depth=1\n3 keys t max_columns=-1\n4 tables\n")
    ) == ["unknown_table", "bad_request", "bad_request", "tables"]
  })
}

test "a search gets all of its findings while others are canceled or cut off" with scenarios {
  with_server(() => {
    upload("t", accounts)
    requests = ["x keys t\ns keys t\nx cancel\n", "s keys t\n", "s keys t\nnonsense\n"]
    replies = simulate(only: [], () => tasks.map_index(3, i => send("c{i}", requests[i])))

    alone = ask("keys t")
    expect of_call("s", replies[0]) == alone and replies[1] == alone
    expect outcomes(of_call("x", replies[0])).count(it => it is "canceled" | "done") == 1
  })
}

test "a client that stops reading holds up only its own search, which it can cancel"
    with scenarios {
  with_server(() => {
    upload("t", model.wordy_table())
    send_only("slow", "s keys t\n")
    expect outcomes(ask("keys t")).count(it => it == "key") == 147

    received = outcomes(send("slow", "s cancel\n"))
    expect received.last() == "canceled" and received.count(it => it == "key") < 40
    expect send("slow", "s cancel\n").is_empty()
  })
}

test "a connection may run 16 calls at once" with scenarios {
  with_server(() => {
    upload("t", model.wordy_table())
    starts = List.filled_by(17, i => "{i} keys t\n").join("")
    cancels = List.filled_by(17, i => "{i} cancel\n").join("")
    lines = send("a", starts + cancels)
    expect outcomes(of_call("16", lines)) == ["busy"]
    expect outcomes(lines).count(it => it == "canceled") == 16
  })
}

test "a running call's tag can't be used again" with scenarios {
  with_server(() => {
    upload("t", model.wordy_table())
    expect outcomes(send("a", "s keys t\ns tables\n")).last() == "bad_request"
  })
}

test "quit waits for the connection's calls" with scenarios {
  with_server(() => {
    upload("t", accounts)
    reply = write_bytes("a", "s keys t max_columns=0\nq quit\n", 1s)
    expect outcomes(lines_of(reply.bytes())) == ["progress", "done", "bye"]
    expect reply.is_closed()
  })
}

// ## Exceptions

test "a handle pages through the exceptions, on any connection" with scenarios {
  with_server(() => {
    upload("t", "id\n1\n2\n1\n3\n2\n2\n4\n4\n1\n")
    handle = handles_in(send("a", "s keys t max_exceptions=5\nq quit\n"))[0]
    expect pages_of("b", handle, 2) == [[3, 5], [6, 8], [9]]
    expect pages_of("b", handle, 5) == [[3, 5, 6, 8, 9]]
    expect send("b", "p exceptions {handle} offset=99\n")
      == [`{"type":"page","call":"p","total":5,"rows":[]}`]
    expect outcomes(send("b", "1 exceptions {handle} limit=0\n2 exceptions nonsense\n"))
      == ["bad_request", "bad_request"]
  })
}

test "a dependency is streamed with the rows that spoil it" with scenarios {
  with_server(() => {
    upload("t", "postcode,town\nLS1,Leds\nLS1,Leeds\nLS1,Leeds\nYO1,York\nYO1,York\n")
    lines = ask("dependencies t max_exceptions=1")
    expect outcomes(lines)
      == ["progress", "dependency", "dependency", "progress", "progress", "done"]
    expect lines[1].contains(
      `"columns":["postcode"],"determines":"town","exact":false,"exceptions":1`
    )
    expect lines[1].contains(`[{"row":1,"cells":["LS1","Leds"],"clashes_with":{"row":2,`)
    expect handles_in(lines).map(handle => pages_of("a", handle, 10)) == [[[1]], [[]]]
  })
}

test "a link is streamed with the rows that point nowhere" with scenarios {
  with_server(() => {
    upload("people", "name,id\nAnn,1\nAnn,2\nAnn,3\n")
    upload("accounts", "owner\n1\n9\n\n1\n")
    lines = ask("links accounts people max_exceptions=1")
    expect outcomes(lines) == ["progress", "link", "progress", "done"]
    expect lines[1].contains(
      `"table":"accounts","columns":["owner"],"to_table":"people","to_columns":["id"]`
    )
    expect lines[1].contains(`"blank_rows":1,"exact":false,"exceptions":1`)
    expect lines[1].contains(`"sample":[{"row":2,"cells":["9"]}]`)
    expect pages_of("a", handles_in(lines)[0], 10) == [[2]]
  })
}

// ## Which links are reported

test "a small code list is linked to, however many exceptions are allowed" with scenarios {
  with_server(() => {
    upload("ccy", "code / GBP / EUR / USD / USD")
    upload("pay", "id,ccy / 1,GBP / 2,EUR / 3,XXX / 4,YYY / 5,ZZZ / 6,USD")
    link = `pay["ccy"] points to ccy["code"] but for [3, 4, 5] and 0 blanks`
    expect findings_of("links pay ccy max_exceptions=3") == [link]
    expect findings_of("links pay ccy max_exceptions=30") == [link]
    expect findings_of("links pay ccy max_exceptions=2").is_empty()
    expect findings_of("keys ccy max_exceptions=3") == ["ccy[] is a key but for [2, 3, 4]"]
  })
}

test "a table of one row is linked to, between the progress for 0 columns and for 1"
    with scenarios {
  with_server(() => {
    upload("bank", "bic,name / B1,Main")
    upload("branch", "id,bic / 1,B1 / 2,B1")
    link = `branch["bic"] points to bank["bic"] but for [] and 0 blanks`
    expect replies_to("links branch bank") == ["progress 0", link, "progress 1", "done"]
    expect replies_to("links branch bank max_columns=0") == ["progress 0", "done"]
  })
}

test "beside the empty key, a column that's a key too is linked to once" with scenarios {
  with_server(() => {
    upload("kinds", "code,family / A,x / B,x / C,y")
    upload("held", "kind,fam / A,x / C,y / A,x")
    to_code = `held["kind"] points to kinds["code"] but for [] and 0 blanks`
    to_family = `held["fam"] points to kinds["family"] but for [] and 0 blanks`
    expect findings_of("links held kinds") == [to_code]
    expect findings_of("links held kinds max_exceptions=1") == [to_code, to_family]
    expect findings_of("links held kinds max_exceptions=2") == [to_code, to_family]
  })
}

test "in a table of one row, equal columns are linked to each other but not to themselves"
    with scenarios {
  with_server(() => {
    upload("me", "a,b / 7,7")
    expect findings_of("links me me").sorted() == [
      `me["a"] points to me["b"] but for [] and 0 blanks`,
      `me["b"] points to me["a"] but for [] and 0 blanks`,
    ]
  })
}

const ac = "sort,no / A,1 / A,2 / A,3 / B,3 / B,4 / B,5 / B,5"
const mv = "sort,no / A,1 / B,3 / B,1 / A,4"
const no_to_no = `mv["no"] points to ac["no"] but for [] and 0 blanks`
const both_to_both = `mv["sort", "no"] points to ac["sort", "no"] but for [3, 4] and 0 blanks`

test "a link may point to a key that only a lower tolerance reports" with scenarios {
  with_server(() => {
    upload("ac", ac)
    upload("mv", mv)
    search = "links mv ac max_exceptions=2"
    expect findings_of(search) == [no_to_no, both_to_both]
    expect replies_to(search).first_items(5)
      == ["progress 0", no_to_no, "progress 1", both_to_both, "progress 2"]
    for lower in [0, 1] {
      expect findings_of("links mv ac max_exceptions={lower}").is_empty()
    }

    expect findings_of("keys ac max_exceptions=2") == [`ac["no"] is a key but for [4, 7]`]
  })
}

test "such a link comes once, within max_columns, and never from the key itself" with scenarios {
  with_server(() => {
    upload("ac", ac)
    upload("mv", mv)
    sort_to_sort = `mv["sort"] points to ac["sort"] but for [] and 0 blanks`
    for higher in [5, 6, 30] {
      expect findings_of("links mv ac max_exceptions={higher}")
        == [sort_to_sort, no_to_no, both_to_both]
    }

    expect findings_of("links mv ac max_exceptions=2 max_columns=1") == [no_to_no]
    expect findings_of("links ac ac max_exceptions=2").is_empty()
  })
}

test "no link points to columns that no tolerance reports as a key" with scenarios {
  with_server(() => {
    upload("ad", "sort,no / A,1 / A,2 / B,3 / B,4 / B,4")
    upload("mv", mv)
    expect findings_of("links mv ad max_exceptions=2")
      == [`mv["no"] points to ad["no"] but for [] and 0 blanks`]
  })
}

test "a spare column doesn't stand in for a suffix that's often empty" with scenarios {
  with_server(() => {
    upload("accts", "sort,no,suffix / 10,1, / 10,1,A / 10,2, / 20,1,")
    upload("moves", "sort,no,suffix,spare / 10,1,A, / 20,1,, / ,,,")
    columns = ["sort", "no", "suffix"]
    expect findings_of("links moves accts")
      == ["moves{columns} points to accts{columns} but for [] and 1 blanks"]
  })
}

test "a column that's filled in only for an exception is no part of a link" with scenarios {
  with_server(() => {
    upload("parts", "no,suffix / 1, / 1,A / 2, / 2,A")
    upload("stray", "no,spare / 1, / 2, / 2,Z")
    upload("uses", "no,spare / 1, / 2, / 2,A")
    expect findings_of("links stray parts max_exceptions=1").is_empty()
    expect findings_of("links uses parts max_exceptions=1")
      == [`uses["no", "spare"] points to parts["no", "suffix"] but for [] and 0 blanks`]
  })
}

test "nor is it if the other table has that value, in a row that doesn't match" with scenarios {
  with_server(() => {
    upload("parts", "no,suffix / 1, / 1,A / 1,B / 2, / 3,")
    upload("uses", "no,spare / 1, / 2, / 2,A")
    expect findings_of("links uses parts max_exceptions=1").is_empty()
  })
}

test "a link's columns needn't be filled in for the same row" with scenarios {
  with_server(() => {
    upload("pairs", "x,y / 1, / ,2 / 1,2")
    upload("halves", "p,q / 1, / ,2")
    expect findings_of("links halves pairs")
      == [`halves["p", "q"] points to pairs["x", "y"] but for [] and 0 blanks`]
  })
}

// ## Sharing and dropping

test "calls of every kind that run at once make each grouping once" with scenarios {
  with_server(() => {
    upload("t", accounts)
    requests = ["s keys t\n", "s dependencies t\n", "s links t t\n"]
    replies = simulate(only: [], () => tasks.map_index(3, i => send("c{i}", requests[i])))
    expect replies.all(lines => outcomes(lines).last() == "done")
    expect pages_of("a", handles_in(replies[0])[0], 10) == [[]]
    expect stat("computed") == 4  // Two columns have four sets.
  })
}

test "a search for links makes no grouping for a column that's empty in every row" with scenarios {
  with_server(() => {
    upload("t", "spare,id,unused,branch / ,1,,a / ,2,,a / ,3,,a / ,3,,b")
    expect findings_of("links t t").is_empty()
    expect stat("computed") == 4  // The two other columns have four sets.
  })
}

test "a table can't be dropped until its search ends, as it does when its client leaves"
    with scenarios {
  request = each("s keys t\n", "s links t t\n")
  with_server(() => {
    upload("t", model.wordy_table())
    send_only("slow", request)
    wait(1s)
    expect outcomes(send("a", "d drop t\n")) == ["in_use"]

    close("slow")
    wait(1s)
    expect outcomes(send("a", "d drop t\nd drop t\n")) == ["dropped", "unknown_table"]
    expect stat("running_calls") == 0 and stat("groupings") == 0 and stat("cached_bytes") == 0
  })
}

test "a drop that races a search either waits its turn or leaves nothing behind" with scenarios {
  with_server(() => {
    upload("t", accounts)
    requests = ["s keys t\n", "d drop t\n"]
    replies = simulate(only: [], () => tasks.map_index(2, i => send("c{i}", requests[i])))
    ends = replies.map(lines => outcomes(lines).last() else "nothing").join(" ")
    expect ends is "done in_use" | "done dropped" | "unknown_table dropped"
    expect stat("groupings") == if ends == "done in_use" { 4 } else { 0 }
  })
}

test "a new table under an old name inherits no findings and no handles" with scenarios {
  with_server(() => {
    upload("t", "id\n1\n2\n")
    handle = handles_in(ask("keys t"))[0]
    _ = send("a", "d drop t\n")
    upload("t", "id\n1\n1\n")
    expect handles_in(ask("keys t")).is_empty()
    expect outcomes(send("a", "p exceptions {handle}\n")) == ["unknown_table"]
  })
}

test "an old handle is refused even if the new upload's hash begins with the same 64 bits"
    with scenarios {
  with_server(() => {
    upload("t", "id\nglkohhjgchpolpaj\n")
    handle = handles_in(ask("keys t"))[0]
    _ = send("a", "d drop t\n")
    upload("t", "id\nnlbaeihficjdgeap\n")
    expect outcomes(send("a", "p exceptions {handle}\n")) == ["unknown_table"]
  })
}

// ## Views

const people = "id,ni / 1, / 2,A / 3, / 4,B / 5,A / 6,"
const with_ni = `p people {"filled":["ni"],"without":["id"]}`
const acct = "no,status,product,rate / 1,C,S,9 / 2,A,S,2 / 3,A,S,9 / 4,A,L,5 / 5,A,L,5 / 6,X,L,7"

test "the next request can use a view, and every client sees it listed" with scenarios {
  with_server(() => {
    upload("t", "id,town / 1,New  York / 2,Leeds")
    definition = `{ "where": {"town": ["New  York"]} }`
    lines = send("a", " 1  view\tv  t  {definition} \r\n2 keys v\n")
    expect lines[0]
      == `{"type":"view","call":"1","name":"v","of":"t","rows":1,"columns":["id","town"]}`
    expect outcomes(lines[1..]) == ["key", "progress", "done"]
    expect send("b", "3 tables\n") == [
      `{"type":"tables","call":"3","tables":[{"name":"t","rows":2,"columns":["id","town"]},`
        + `{"name":"v","of":"t","rows":1,"columns":["id","town"],`
        + `"definition":{"where":{"town":["New  York"]}}}]}`,
    ]
  })
}

test "a cleaned column is linked, and none to itself through a view" with scenarios {
  with_server(() => {
    upload("cust", `id,ref / 1,NULL / 2,001 / 3," NULL " / 4,"2 " / 5,09`)
    definition = `{"trim": ["*"], "unpad": ["ref"], "empty": {"*": ["NULL"]}}`
    expect send("a", "v view c cust {definition}\n")
      == [`{"type":"view","call":"v","name":"c","of":"cust","rows":5,"columns":["id","ref"]}`]
    for to in ["c", "cust"] {
      expect findings_of("links c {to} max_exceptions=1")
        == [`c["ref"] points to ` + to + `["id"] but for [5] and 2 blanks`]
      expect only_finding("links c {to} max_exceptions=1")
        .contains(`"sample":[{"row":5,"cells":["5","09"]}]`)
    }

    expect findings_of("links cust cust max_exceptions=1").is_empty()
  })
}

test "a column is known by its place in the upload, and not by its place in a view" with scenarios {
  with_server(() => {
    for name in ["staff", "twin"] { upload(name, "manager,id / 1,1 / 1,2 / 2,3") }
    _ = view(`ids staff {"without":["manager"]}`)
    _ = view(`managers staff {"without":["id"]}`)
    expect findings_of("links managers ids")
      == [`managers["manager"] points to ids["id"] but for [] and 0 blanks`]
    expect findings_of("links ids staff").is_empty()
    expect findings_of("links ids twin")
      == [`ids["id"] points to twin["id"] but for [] and 0 blanks`]
  })
}

test "a key of several columns isn't linked to itself through a view" with scenarios {
  with_server(() => {
    upload("t", "kind,branch,no / x,a,1 / x,a,2 / x,b,1")
    _ = view(`v t {"without":["kind"]}`)
    expect findings_of("links v t").is_empty() and findings_of("links t v").is_empty()
  })
}

test "a column that's unique where it's filled in is a key of a view, and is linked to"
    with scenarios {
  with_server(() => {
    upload("people", people)
    expect send("a", "v view {with_ni}\n")
      == [`{"type":"view","call":"v","name":"p","of":"people","rows":3,"columns":["ni"]}`]
    expect findings_of("keys p max_exceptions=1") == [`p["ni"] is a key but for [5]`]

    key = only_finding("keys p max_exceptions=1")
    rows = `[{"row":5,"cells":["5","A"],"clashes_with":{"row":2,"cells":["2","A"]}}]`
    expect key.contains(`"sample":` + rows)
    expect send("a", "e exceptions {handles_in([key])[0]}\n")[0].contains(`"rows":` + rows)

    upload("claims", "ni / B / A / C")
    expect findings_of("links claims p max_exceptions=1")
      == [`claims["ni"] points to p["ni"] but for [3] and 0 blanks`]
    expect findings_of("links claims people max_exceptions=1").is_empty()
  })
}

test "a view may choose rows by a column that it leaves out, and may have none" with scenarios {
  with_server(() => {
    upload("acct", acct)
    expect view(`open acct {"without":["no","status"],"where":{"status":["A"]}}`) == 4
    expect findings_of("dependencies open max_exceptions=1") == [
      `open["product"] determines rate but for [3]`,
      `open["rate"] determines product but for []`,
    ]
    expect ask("dependencies open max_exceptions=1")[1]
      .contains(`[{"row":3,"cells":["3","A","S","9"],"clashes_with":{"row":2,`)

    expect view(`none acct {"where":{"status":["Z"]}}`) == 0
    expect findings_of("keys none") == ["none[] is a key but for []"]
  })
}

test "numbers that differ only by padding clash in a view, and not in its table" with scenarios {
  with_server(() => {
    upload("n", "v / 000 / 0 / -07 / -7 / 0A / A / 007 / 7")
    expect view(`n1 n {"unpad":["v"]}`) == 8
    expect findings_of("keys n1 max_exceptions=2") == [`n1["v"] is a key but for [2, 8]`]
    expect only_finding("keys n1 max_exceptions=2").contains(
      `[{"row":2,"cells":["0"],"clashes_with":{"row":1,"cells":["000"]}},`
        + `{"row":8,"cells":["7"],"clashes_with":{"row":7,"cells":["007"]}}]`
    )
    expect findings_of("keys n") == [`n["v"] is a key but for []`]
    expect view(`n2 n {"filled":["v"],"empty":{"v":["00"]},"unpad":["v"]}`) == 6
    expect view(`n3 n {"unpad":["v"],"where":{"v":["07"]}}`) == 2
  })
}

test "a view of every row uses its table's groupings, and leaves them when it's dropped"
    with scenarios {
  definition = each(`{"without":["status"]}`, `{"without":["status"],"filled":["rate"]}`)
  with_server(() => {
    upload("acct", acct)
    keys = findings_of("keys acct")
    computed = stat("computed")
    _ = view("slim acct {definition}")
    expect findings_of("keys slim") == [`slim["no"] is a key but for []`]
    expect stat("computed") == computed and outcome_of("drop slim") == "dropped"
    expect findings_of("keys acct") == keys and stat("computed") == computed
  })
}

test "a table and its views that are searched at once share the columns that aren't cleaned"
    with scenarios {
  with_server(() => {
    upload("t", "code,id,branch / 0,1,a / 00,1,a / 0,2,a / 0,1,b")
    _ = view(`v t {"unpad":["code"]}`)
    _ = view(`w t {"without":["code"]}`)
    requests = ["s keys t\n", "s keys v\n", "s dependencies w\n"]
    replies = simulate(only: [], () => tasks.map_index(3, i => send("c{i}", requests[i])))
    expect replies.map(lines => handles_in(lines).size) == [1, 0, 0]

    // The table has eight sets. In v, `code` is constant, so no larger set has it.
    expect stat("computed") == 9
    expect outcome_of("drop v") == "dropped" and stat("groupings") == 8
  })
}

test "a view keeps its table, and its handles work only on the same upload and definition"
    with scenarios {
  with_server(() => {
    upload("people", people)
    _ = view(with_ni)
    handle = handles_in([only_finding("keys p max_exceptions=1")])[0]
    expect send("a", "d drop people\n")
      == [`{"type":"error","call":"d","code":"in_use","message":"people has the view p"}`]

    expect outcome_of("drop p") == "dropped"
      and outcome_of("exceptions {handle}") == "unknown_table"
    for other in [`p people {}`, "{with_ni} "] {
      _ = view(other)
      expect outcome_of("exceptions {handle}") == "unknown_table"
        and outcome_of("drop p") == "dropped"
    }

    _ = view(with_ni)
    expect pages_of("b", handle, 10) == [[5]]
    expect outcome_of("drop p") == "dropped" and outcome_of("drop people") == "dropped"
    expect stat("groupings") == 0

    // These uploads differ only in a row that the view doesn't keep.
    upload("people", "{people} / 7,")
    _ = view(with_ni)
    expect outcome_of("exceptions {handle}") == "unknown_table"
  })
}

test "a view that's refused makes nothing, and the connection goes on" with scenarios {
  with_server(() => {
    upload("cust", "id,ref / 1,2")
    upload("acct", acct)
    _ = view(`c cust {}`)
    listed = send("a", "t tables\n")
    expect outcome_of(`view x nope {}`) == "unknown_table"
    expect outcome_of(`view c cust {}`) == "name_taken"
    expect outcome_of(`view acct cust {}`) == "name_taken"
    expect outcomes(send_upload("a", "c", "id\n")) == ["name_taken"]
    for arguments in [
      `x c {}`,
      `x cust {`,
      `x cust []`,
      `x cust {"strip":["id"]}`,
      `x cust {"trim":["Id"]}`,
      `x cust {"trim":"id"}`,
      `x cust {"trim":["id"],"trim":["ref"]}`,
      `x cust {"where":{"id":[1]}}`,
      `x cust {"without":["id","ref"]}`,
      `x/y cust {}`,
      `x cust`,
      `x`,
    ] {
      expect outcomes(of_call("r", send("a", "r view {arguments}\n"))) == ["bad_request"]
    }

    not_utf8 = concat([`r view x cust {"empty":{"id":["`, [0xff], "\"]}}\n"])
    expect outcomes(lines_of(write_bytes("a", not_utf8, 1s).bytes())) == ["bad_request"]
    expect send("a", "t tables\n") == listed
  })
}

test "views count toward the 1,000 tables" with scenarios {
  with_server(() => {
    upload("t", "a / 1")
    requests = List.filled_by(1000, i => "v view v{i} t \{}\n").join("")
    expect outcomes(send("a", requests)) == List<Text>.filled(999, "view") + ["full"]
    expect outcomes(send_upload("a", "u", "a\n")) == ["full"]
    expect outcome_of("drop v0") == "dropped" and view(`v999 t {}`) == 1
  })
}

test "only a call that's reading a view keeps it from being dropped" with scenarios {
  (request, outcome) = each(
    ("keys v", "in_use"),
    ("links t v", "in_use"),
    ("keys t", "dropped"),
    ("keys other", "dropped"),
  )
  with_server(() => {
    upload("t", model.wordy_table())
    _ = view(`v t {}`)
    _ = view(`other t {}`)
    send_only("slow", "s {request}\n")
    wait(1s)
    expect stat("running_calls") == 1 and outcome_of("drop v") == outcome
  })
}

test "a view that races its table's replacement is of the table that's there, or is refused"
    with scenarios {
  with_server(() => {
    upload("t", "id / 1")
    requests = ["v view v t \{}\n", "d drop t\nu upload t 7\nid\n1\n2\n"]
    replies = simulate(only: [], () => tasks.map_index(2, i => send("c{i}", requests[i])))
    ends = outcomes(replies.flatten()).join(" ")
    rows =
      json.parse(send("a", "t tables\n")[0]).at("tables").items().map(it => it.at("rows").int())
    expect ("{ends} {rows}") is "view in_use name_taken [1, 1]" | "view dropped uploaded [2, 2]"
      | "unknown_table dropped uploaded [2]"
  })
}

// ## Searches from one column

const seq = "branch,no,sort / A,1,x / A,2,x / B,1,y / B,2,y / C,1,z"

test "a search from one column gives the keys that have it, with their usual handles"
    with scenarios {
  with_server(() => {
    upload("seq", seq)
    by_branch = `seq["branch", "no"] is a key but for []`
    by_sort = `seq["no", "sort"] is a key but for []`
    expect findings_of("keys seq including=branch") == [by_branch]
    expect findings_of("keys seq including=sort") == [by_sort]
    expect replies_to("keys seq including=no")
      == ["progress 0", "progress 1", by_branch, by_sort, "progress 2", "done"]
    expect handles_in(ask("keys seq including=no")) == handles_in(ask("keys seq"))
  })
}

test "the included column counts toward max_columns, and is never the one determined"
    with scenarios {
  with_server(() => {
    upload("seq", seq)
    expect findings_of("keys seq including=no max_columns=2") == findings_of("keys seq")
    expect replies_to("keys seq max_columns=1 including=no") == ["progress 0", "progress 1", "done"]
    expect replies_to("keys seq max_columns=0 including=no") == ["progress 0", "done"]
    expect findings_of("dependencies seq including=branch")
      == [`seq["branch"] determines sort but for []`]
  })
}

test "a near key from one column comes with its exception" with scenarios {
  with_server(() => {
    upload("pay", "branch,no / A,1 / A,2 / B,1 / B,2 / B,2")
    expect findings_of("keys pay including=no").is_empty()

    search = "keys pay including=no max_exceptions=1"
    expect findings_of(search) == [`pay["branch", "no"] is a key but for [5]`]
    rows = `[{"row":5,"cells":["B","2"],"clashes_with":{"row":4,"cells":["B","2"]}}]`
    expect only_finding(search).contains(`"sample":` + rows)
    expect send("a", "e exceptions {handles_in(ask(search))[0]}\n")[0].contains(`"rows":` + rows)
  })
}

test "a near dependency from one column comes with its exception" with scenarios {
  with_server(() => {
    upload("addr", "post code,town / P1,Leeds / P1,Leeds / P1,Leds / P2,York / P2,York / P3,York")
    from_code = "dependencies addr including=post%20code max_exceptions=1"
    expect findings_of(from_code) == [`addr["post code"] determines town but for [3]`]
    expect only_finding(from_code)
      .contains(`[{"row":3,"cells":["P1","Leds"],"clashes_with":{"row":1,`)

    from_town = "dependencies addr including=town max_exceptions=1"
    expect findings_of(from_town) == [`addr["town"] determines post code but for [6]`]
    expect only_finding(from_town)
      .contains(`[{"row":6,"cells":["P3","York"],"clashes_with":{"row":4,`)
  })
}

test "in an included column's name, only a % stands for something else" with scenarios {
  with_server(() => {
    upload("t", "a b,a+b,a%20b,a=b,é,* / 1,1,1,1,1,1 / 2,2,2,2,2,2")
    for (written, name) in [
      ("a%20b", "a b"),
      ("a+b", "a+b"),
      ("a%2520b", "a%20b"),
      ("a=b", "a=b"),
      ("é", "é"),
      ("%C3%a9", "é"),
      ("*", "*"),
    ] {
      expect findings_of("keys t including={written}") == ["t[\"{name}\"] is a key but for []"]
    }
  })
}

test "a search of a view starts from one of the view's own columns" with scenarios {
  with_server(() => {
    upload("seq", seq)
    _ = view(`late seq {"where":{"branch":["B","C"]},"without":["branch"]}`)
    expect findings_of("keys late including=sort") == [`late["no", "sort"] is a key but for []`]
    expect outcome_of("keys late including=branch") == "bad_request"
  })
}

test "a bad `including` ends only its own call" with scenarios {
  with_server(() => {
    upload("seq", seq)
    for command in ["keys", "dependencies"] {
      for bounds in [
        "including=Branch",
        "including=",
        "including",
        "including=no%2",
        "including=%zz",
        "including=%ff",
        "including=no including=no",
        "including=no depth=1",
      ] {
        expect outcome_of("{command} seq {bounds}") == "bad_request"
      }

      expect outcome_of("{command} nope including=no") == "unknown_table"
      expect outcome_of("{command} nope including=%ff") == "unknown_table"
    }

    expect outcome_of("links seq seq including=no") == "bad_request"
    expect findings_of("keys seq including=no").size == 2
  })
}

// test/one_column.py tries this with 30 columns, and with 256.
test "a search from one column makes fewer groupings than the whole search" with scenarios {
  csv = model.csv_of(model.coin_tosses(1, 100, 12), 12)
  with_server(() => {
    upload("wide", csv)
    expect findings_of("keys wide including=c7").is_empty()

    // Each set of up to two other columns is grouped with c7 and without it.
    expect stat("computed") == 2 * (1 + 11 + 55)
    upload("whole", csv)
    expect groupings_made_by("keys whole") == 1 + 12 + 66 + 220
  })
}

test "a search from one column ends once that column has nothing left to show" with scenarios {
  command = each("keys", "dependencies")
  rows = model.coin_tosses(1, 50, 12)
  numbered = List.filled_by(rows.size, at => rows[at] + ["{at}"])
  with_server(() => {
    upload("t", model.csv_of(numbered, 13))
    expect groupings_made_by("{command} t including=c12 max_columns=13") == 2
  })
}

test "a search from one column can be canceled, and one beside it misses nothing" with scenarios {
  name = "{"c".repeat(4000)}7"
  with_server(() => {
    upload("t", model.wordy_table())
    send_only("slow", "s dependencies t including={name}\n")
    expect outcomes(ask("keys t including={name}")).count(it => it == "key") == 14
    expect outcome_of("drop t") == "in_use"
    expect outcomes(send("slow", "s cancel\n")).last() == "canceled"
  })
}

// ## Connections

test "a request that can't be followed closes the connection" with scenarios {
  (request, code) = each(
    ("tables", "bad_request"),
    ("1 eat pears", "bad_request"),
    ("1 upload a/b 3", "bad_request"),
    ("1 upload t -1", "bad_request"),
    ("1 upload t 99999999999999999999", "bad_request"),
    ("1 upload t 67108865", "too_large"),
  )
  with_server(() => {
    reply = write_bytes("a", "{request}\n2 tables\n", 1s)
    expect outcomes([reply.bytes().utf8_lossy()]) == [code]
    expect reply.is_closed()
  })
}

test "a client that reads nothing for 55 s still gets its whole search" with scenarios {
  with_server(() => {
    upload("t", model.wordy_table())
    send_only("slow", "s keys t\n")
    wait(55s)
    expect stat("running_calls") == 1
    expect send("slow", "") == ask("keys t")
  })
}

test "a client that reads nothing for 60 s is cut off, and its search isn't done" with scenarios {
  request = each("s keys t\n", "s keys t\nq quit\n")
  with_server(() => {
    upload("t", model.wordy_table())
    send_only("slow", request)
    wait(65s)
    expect stat("running_calls") == 0

    reply = write_bytes("slow", "", 1s)
    expect reply.is_closed()
    expect not reply.bytes().contains(`"type":"done"`)
  })
}

test "a client has 60 s to send its first request, and may then be silent" with scenarios {
  with_server(() => {
    _ = send("used", "1 tables\n")
    send_only("silent", "")
    wait(55s)
    expect not write_bytes("silent", "", 1s).is_closed()
    wait(10s)
    expect write_bytes("silent", "", 1s).is_closed()
    expect outcomes(send("used", "2 tables\n")) == ["tables"]
  })
}

test "a shutdown doesn't wait for an idle client" with scenarios {
  with_server(() => {
    expect outcomes(send("a", "1 tables\n")) == ["tables"]
    since = checkpoint()
    send_sigterm()
    expect since.exit_codes() == [0]
    expect checkpoint().at - since.at < 1000
    expect outcomes(send("a", "")) == ["shutting_down"]
  })
}

test "a shutdown doesn't wait for a search, and doesn't call it done" with scenarios {
  request = each("s keys t\n", "s keys t\nq quit\n")
  with_server(() => {
    upload("t", model.wordy_table())
    send_only("slow", request)
    wait(1s)
    since = checkpoint()
    send_sigterm()
    expect since.exit_codes() == [0]
    expect not send("slow", "").any(line => line.contains(`"type":"done"`))
  })
}
