// Searches from one column.
import server/scenarios
import /src/main { with_server }
import /src/model
import ./client {
  ask, findings_of, groupings_made_by, handles_in, only_finding, outcome_of, outcomes, replies_to,
  send, send_only, stat, upload, view,
}

const seq = "branch,no,sort / A,1,x / A,2,x / B,1,y / B,2,y / C,1,z"

test "a search from one column gives the keys that have it, with their usual handles"
    with scenarios {
  with_server(() => {
    upload("seq", seq)
    by_branch = `seq["branch", "no"] is a key but for []`
    by_sort = `seq["no", "sort"] is a key but for []`
    expect findings_of("keys seq including=branch") == [by_branch]
    expect findings_of("keys seq including=sort") == [by_sort]
    expect replies_to("keys seq including=no")
      == ["progress 0", "progress 1", by_branch, by_sort, "progress 2", "done"]
    expect handles_in(ask("keys seq including=no")) == handles_in(ask("keys seq"))
  })
}

test "the included column counts toward max_columns, and is never the one determined"
    with scenarios {
  with_server(() => {
    upload("seq", seq)
    expect findings_of("keys seq including=no max_columns=2") == findings_of("keys seq")
    expect replies_to("keys seq max_columns=1 including=no") == ["progress 0", "progress 1", "done"]
    expect replies_to("keys seq max_columns=0 including=no") == ["progress 0", "done"]
    expect findings_of("dependencies seq including=branch")
      == [`seq["branch"] determines sort but for []`]
  })
}

test "a near key from one column comes with its exception" with scenarios {
  with_server(() => {
    upload("pay", "branch,no / A,1 / A,2 / B,1 / B,2 / B,2")
    expect findings_of("keys pay including=no").is_empty()

    search = "keys pay including=no max_exceptions=1"
    expect findings_of(search) == [`pay["branch", "no"] is a key but for [5]`]
    rows = `[{"row":5,"cells":["B","2"],"clashes_with":{"row":4,"cells":["B","2"]}}]`
    expect only_finding(search).contains(`"sample":` + rows)
    expect send("a", "e exceptions {handles_in(ask(search))[0]}\n")[0].contains(`"rows":` + rows)
  })
}

test "a near dependency from one column comes with its exception" with scenarios {
  with_server(() => {
    upload("addr", "post code,town / P1,Leeds / P1,Leeds / P1,Leds / P2,York / P2,York / P3,York")
    from_code = "dependencies addr including=post%20code max_exceptions=1"
    expect findings_of(from_code) == [`addr["post code"] determines town but for [3]`]
    expect only_finding(from_code)
      .contains(`[{"row":3,"cells":["P1","Leds"],"clashes_with":{"row":1,`)

    from_town = "dependencies addr including=town max_exceptions=1"
    expect findings_of(from_town) == [`addr["town"] determines post code but for [6]`]
    expect only_finding(from_town)
      .contains(`[{"row":6,"cells":["P3","York"],"clashes_with":{"row":4,`)
  })
}

test "in an included column's name, only a % stands for something else" with scenarios {
  with_server(() => {
    upload("t", "a b,a+b,a%20b,a=b,é,* / 1,1,1,1,1,1 / 2,2,2,2,2,2")
    for (written, name) in [
      ("a%20b", "a b"),
      ("a+b", "a+b"),
      ("a%2520b", "a%20b"),
      ("a=b", "a=b"),
      ("é", "é"),
      ("%C3%a9", "é"),
      ("*", "*"),
    ] {
      expect findings_of("keys t including={written}") == ["t[\"{name}\"] is a key but for []"]
    }
  })
}

test "a search of a view starts from one of the view's own columns" with scenarios {
  with_server(() => {
    upload("seq", seq)
    _ = view(`late seq {"where":{"branch":["B","C"]},"without":["branch"]}`)
    expect findings_of("keys late including=sort") == [`late["no", "sort"] is a key but for []`]
    expect outcome_of("keys late including=branch") == "bad_request"
  })
}

test "a bad `including` ends only its own call" with scenarios {
  with_server(() => {
    upload("seq", seq)
    for command in ["keys", "dependencies"] {
      for bounds in [
        "including=Branch",
        "including=",
        "including",
        "including=no%2",
        "including=%zz",
        "including=%ff",
        "including=no including=no",
        "including=no depth=1",
      ] {
        expect outcome_of("{command} seq {bounds}") == "bad_request"
      }

      expect outcome_of("{command} nope including=no") == "unknown_table"
      expect outcome_of("{command} nope including=%ff") == "unknown_table"
    }

    expect outcome_of("links seq seq including=no") == "bad_request"
    expect findings_of("keys seq including=no").size == 2
  })
}

// test/one_column.py tries this with 30 columns, and with 256.
test "a search from one column makes fewer groupings than the whole search" with scenarios {
  csv = model.csv_of(model.coin_tosses(1, 100, 12), 12)
  with_server(() => {
    upload("wide", csv)
    expect findings_of("keys wide including=c7").is_empty()

    // Each set of up to two other columns is grouped with c7 and without it.
    expect stat("computed") == 2 * (1 + 11 + 55)
    upload("whole", csv)
    expect groupings_made_by("keys whole") == 1 + 12 + 66 + 220
  })
}

test "a search from one column ends once that column has nothing left to show" with scenarios {
  command = each("keys", "dependencies")
  rows = model.coin_tosses(1, 50, 12)
  numbered = List.filled_by(rows.size, at => rows[at] + ["{at}"])
  with_server(() => {
    upload("t", model.csv_of(numbered, 13))
    expect groupings_made_by("{command} t including=c12 max_columns=13") == 2
  })
}

test "a search from one column can be canceled, and one beside it misses nothing" with scenarios {
  name = "{"c".repeat(4000)}7"
  with_server(() => {
    upload("t", model.wordy_table())
    send_only("slow", "s dependencies t including={name}\n")
    expect outcomes(ask("keys t including={name}")).count(it => it == "key") == 14
    expect outcome_of("drop t") == "in_use"
    expect outcomes(send("slow", "s cancel\n")).last() == "canceled"
  })
}
