// Which links a client is sent, and in what order.
import server/scenarios
import /src/main { with_server }
import ./client { ask, findings_of, replies_to, upload }

test "a small code list is linked to, however many exceptions are allowed" with scenarios {
  with_server(() => {
    upload("ccy", "code / GBP / EUR / USD / USD")
    upload("pay", "id,ccy / 1,GBP / 2,EUR / 3,XXX / 4,YYY / 5,ZZZ / 6,USD")
    link = `pay["ccy"] points to ccy["code"] but for [3, 4, 5] and 0 blanks`
    expect findings_of("links pay ccy max_exceptions=3") == [link]
    expect findings_of("links pay ccy max_exceptions=30") == [link]
    expect findings_of("links pay ccy max_exceptions=2").is_empty()
    expect findings_of("keys ccy max_exceptions=3") == ["ccy[] is a key but for [2, 3, 4]"]
  })
}

test "a table of one row is linked to, between the progress for 0 columns and for 1"
    with scenarios {
  with_server(() => {
    upload("bank", "bic,name / B1,Main")
    upload("branch", "id,bic / 1,B1 / 2,B1")
    link = `branch["bic"] points to bank["bic"] but for [] and 0 blanks`
    expect replies_to("links branch bank") == ["progress 0", link, "progress 1", "done"]
    expect replies_to("links branch bank max_columns=0") == ["progress 0", "done"]
  })
}

test "beside the empty key, a column that's a key too is linked to once" with scenarios {
  with_server(() => {
    upload("kinds", "code,family / A,x / B,x / C,y")
    upload("held", "kind,fam / A,x / C,y / A,x")
    to_code = `held["kind"] points to kinds["code"] but for [] and 0 blanks`
    to_family = `held["fam"] points to kinds["family"] but for [] and 0 blanks`
    expect findings_of("links held kinds") == [to_code]
    expect findings_of("links held kinds max_exceptions=1") == [to_code, to_family]
    expect findings_of("links held kinds max_exceptions=2") == [to_code, to_family]
  })
}

test "in a table of one row, equal columns are linked to each other but not to themselves"
    with scenarios {
  with_server(() => {
    upload("me", "a,b / 7,7")
    expect findings_of("links me me").sorted() == [
      `me["a"] points to me["b"] but for [] and 0 blanks`,
      `me["b"] points to me["a"] but for [] and 0 blanks`,
    ]
  })
}

const ac = "sort,no / A,1 / A,2 / A,3 / B,3 / B,4 / B,5 / B,5"
const mv = "sort,no / A,1 / B,3 / B,1 / A,4"
const no_to_no = `mv["no"] points to ac["no"] but for [] and 0 blanks`
const both_to_both = `mv["sort", "no"] points to ac["sort", "no"] but for [3, 4] and 0 blanks`

test "a link may point to a key that only a lower tolerance reports" with scenarios {
  with_server(() => {
    upload("ac", ac)
    upload("mv", mv)
    search = "links mv ac max_exceptions=2"
    expect findings_of(search) == [no_to_no, both_to_both]
    expect replies_to(search).first_items(5)
      == ["progress 0", no_to_no, "progress 1", both_to_both, "progress 2"]
    for lower in [0, 1] {
      expect findings_of("links mv ac max_exceptions={lower}").is_empty()
    }

    expect findings_of("keys ac max_exceptions=2") == [`ac["no"] is a key but for [4, 7]`]
  })
}

test "such a link comes once, within max_columns, and never from the key itself" with scenarios {
  with_server(() => {
    upload("ac", ac)
    upload("mv", mv)
    sort_to_sort = `mv["sort"] points to ac["sort"] but for [] and 0 blanks`
    for higher in [5, 6, 30] {
      expect findings_of("links mv ac max_exceptions={higher}")
        == [sort_to_sort, no_to_no, both_to_both]
    }

    expect findings_of("links mv ac max_exceptions=2 max_columns=1") == [no_to_no]
    expect findings_of("links ac ac max_exceptions=2").is_empty()
  })
}

test "no link points to columns that no tolerance reports as a key" with scenarios {
  with_server(() => {
    upload("ad", "sort,no / A,1 / A,2 / B,3 / B,4 / B,4")
    upload("mv", mv)
    expect findings_of("links mv ad max_exceptions=2")
      == [`mv["no"] points to ad["no"] but for [] and 0 blanks`]
  })
}

test "a spare column doesn't stand in for a suffix that's often empty" with scenarios {
  with_server(() => {
    upload("accts", "sort,no,suffix / 10,1, / 10,1,A / 10,2, / 20,1,")
    upload("moves", "sort,no,suffix,spare / 10,1,A, / 20,1,, / ,,,")
    columns = ["sort", "no", "suffix"]
    expect findings_of("links moves accts")
      == ["moves{columns} points to accts{columns} but for [] and 1 blanks"]
  })
}

test "a column that's filled in only for an exception is no part of a link" with scenarios {
  with_server(() => {
    upload("parts", "no,suffix / 1, / 1,A / 2, / 2,A")
    upload("stray", "no,spare / 1, / 2, / 2,Z")
    upload("uses", "no,spare / 1, / 2, / 2,A")
    expect findings_of("links stray parts max_exceptions=1").is_empty()
    expect findings_of("links uses parts max_exceptions=1")
      == [`uses["no", "spare"] points to parts["no", "suffix"] but for [] and 0 blanks`]
  })
}

test "nor is it if the other table has that value, in a row that doesn't match" with scenarios {
  with_server(() => {
    upload("parts", "no,suffix / 1, / 1,A / 1,B / 2, / 3,")
    upload("uses", "no,spare / 1, / 2, / 2,A")
    expect findings_of("links uses parts max_exceptions=1").is_empty()
  })
}

test "a link's columns needn't be filled in for the same row" with scenarios {
  with_server(() => {
    upload("pairs", "x,y / 1, / ,2 / 1,2")
    upload("halves", "p,q / 1, / ,2")
    expect findings_of("links halves pairs")
      == [`halves["p", "q"] points to pairs["x", "y"] but for [] and 0 blanks`]
  })
}

const staff = "branch,id,manager / A,1,1 / A,2,1 / A,3,1 / B,1,2 / B,2,2 / B,3,2"

test "a link within one table may share a column with its key" with scenarios {
  with_server(() => {
    upload("staff", staff)
    link = `staff["branch", "manager"] points to staff["branch", "id"] but for [] and 0 blanks`
    expect replies_to("links staff staff")
      == ["progress 0", "progress 1", link, "progress 2", "done"]
  })
}

test "a search to or from a table with no rows sends progress for 0 and 1" with scenarios {
  search = each("links staff void", "links staff void max_exceptions=6", "links void staff")
  with_server(() => {
    upload("staff", staff)
    upload("void", "code")
    expect replies_to(search) == ["progress 0", "progress 1", "done"]
  })
}

test "beside the empty key, larger links and their progress come as they do without it"
    with scenarios {
  with_server(() => {
    upload("grid", "x,y / A,1 / A,2 / B,1")
    upload("uses", "p,q / 1,A / 2,B")
    expect replies_to("links uses grid max_exceptions=1") == [
      "progress 0",
      `uses["q"] points to grid["x"] but for [] and 0 blanks`,
      `uses["p"] points to grid["y"] but for [] and 0 blanks`,
      "progress 1",
      `uses["q", "p"] points to grid["x", "y"] but for [2] and 0 blanks`,
      "progress 2",
      "done",
    ]
    expect ask("links uses grid max_exceptions=2") == ask("links uses grid max_exceptions=1")
  })
}

test "a link's few exceptions count, even in the middle of a long table" with scenarios {
  owners = List
    .filled_by(10_000, at => at + 1)
    .map(row => if 5001 <= row <= 5003 { "X" } else { "{row % 100}" })
  with_server(() => {
    upload("parent", "id\n" + List.filled_by(100, id => "{id}").join("\n"))
    upload("child", "owner\n" + owners.join("\n"))
    expect findings_of("links child parent max_exceptions=2").is_empty()
    expect findings_of("links child parent max_exceptions=3")
      == [`child["owner"] points to parent["id"] but for [5001, 5002, 5003] and 0 blanks`]
  })
}
