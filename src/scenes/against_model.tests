// Compares what clients read from the whole server, while they search at once, with the model.
import json
import tasks
import server/scenarios
import /src/main { with_options, with_server }
import /src/model { Cell, Position, Rows, Small, Viewed }
import ./client { ask, describe, findings_in, of_call, outcomes, send, stat, upload, view }

// A table or a view, as the model has it. `upload` is the name of the table that its rows are in.
data Subject { name: Text, upload: Text, viewed: Viewed }

fn Subject.of_table(name: Str, cells: Rows) -> Subject {
  rows = List.filled_by(cells.size, row => row)
  Subject { name, upload: name, viewed: Viewed { cells, rows, columns: [0, 1, 2, 3] } }
}

fn Subject.view(self, name: Str, definition: model.Definition) -> Subject {
  Subject { name, upload: @name, viewed: model.view(@viewed.cells, definition) }
}

fn Subject.set(self, columns: [Size]) -> Text {
  "{@name}{columns.map(at => "c{@viewed.columns[at]}")}"
}

// The model counts rows from 0.
fn Subject.numbers(self, rows: [Int]) -> List<Int> { rows.map(at => @viewed.rows[at] + 1) }

// What the model expects of its keys, its dependencies and its links to `to`, in describe's words.
fn Subject.expected_findings(self, to: Subject, max_exceptions: Int) -> List<Text> {
  Viewed { cells, columns, .. } = @viewed
  keys = model.keys(cells, 3, max_exceptions, columns.size).map(((key, _)) => {
    "{@set(key)} is a key but for {@numbers(model.repeats(cells, key).map(it => it.0))}"
  })

  dependencies = model.dependencies(cells, 3, max_exceptions, columns.size)
    .map(((from, target, rows)) => {
      "{@set(from)} determines c{columns[target]} but for {@numbers(rows.map(it => it.0))}"
    })

  links = model.links_between(
    @viewed,
    to.viewed,
    max_exceptions,
    is_one_upload: @upload == to.upload,
  )
    .map(((from, key, rows, blanks)) => {
      "{@set(from)} points to {to.set(key)} but for {@numbers(rows)} and {blanks} blanks"
    })

  keys + dependencies + links
}

fn expect_sample_is_as_uploaded(line: Str, rows: Rows) {
  for exception in json.parse(line).at("sample").items() {
    for shown in [exception, exception.get("clashes_with") else exception] {
      expect shown.at("cells").items().map(it => it.text()) == rows[shown.at("row").int() - 1]
    }
  }
}

test "clients that search at once read the model's findings, with no cache and beside a cancel" (
  t_cells: [[Cell; 4]; 6],
  u_cells: [[Cell; 4]; 4],
  max_exceptions: Small,
) with scenarios {
  (t, u) = (model.rows_of(t_cells), model.rows_of(u_cells))
  with_options(["--cache-mb", "0"], () => {
    upload("t", model.csv_of(t))
    upload("u", model.csv_of(u))
    searches = ["keys t", "dependencies t", "links t u"].map(
      it => "s {it} max_exceptions={max_exceptions}\n"
    )
    replies =
      tasks.map_index(3, i => of_call("s", send("c{i}", "x keys t\n{searches[i]}x cancel\n")))
    expect replies.all(lines => outcomes(lines).last() == "done")

    found = findings_in(replies.flatten()).map(line => describe(line))
    expected = Subject.of_table("t", t).expected_findings(Subject.of_table("u", u), max_exceptions)
    expect found.sorted() == expected.sorted()
    expect stat("running_calls") == 0 and stat("groupings") == 0
  })
}

test "clients that search a table and its views at once read the model's findings, beside a drop" (
  seed: u64,
  max_exceptions: Small,
) with scenarios {
  set_time_limit(120s)
  rows = model.messy_rows(seed, 7)
  (v, w) = (model.some_definition(seed +% 1), model.some_definition(seed +% 2))
  t = Subject.of_table("t", rows)
  subjects = [t, t.view("v", v), t.view("w", w)]

  with_server(() => {
    upload("t", model.csv_of(rows))
    _ = view("v t {v.text()}")
    _ = view("w t {w.text()}")
    replies = tasks.map_index(3, i => {
      (from, to) = (subjects[i].name, subjects[(i + 1) % 3].name)
      searches = ["k keys {from}", "d dependencies {from}", "l links {from} {to}"]
      requests = searches.map(it => "{it} max_exceptions={max_exceptions}\n").join("")
      send("c{i}", "x view twin{i} t {v.text()}\n{requests}x drop twin{i}\n")
    })

    for i, lines in replies {
      expect outcomes(of_call("x", lines)) == ["view", "dropped"]
      expect outcomes(lines).count(it => it == "done") == 3
      found = findings_in(lines)
      for line in found { expect_sample_is_as_uploaded(line, rows) }
      expect found.map(line => describe(line)).sorted()
        == subjects[i].expected_findings(subjects[(i + 1) % 3], max_exceptions).sorted()
    }
  })
}

test "clients that search at once from one column read just the whole search's lines that have it" (
  seed: u64,
  max_exceptions: Small,
  column: Position,
) with scenarios {
  definition = model.some_definition(seed +% 1)
  name = if definition.without.has("c{column}") { "c3" } else { "c{column}" }
  searches = ["keys t", "dependencies t", "keys v", "dependencies v"].map(
    it => "{it} max_exceptions={max_exceptions}"
  )
  with_server(() => {
    upload("t", model.csv_of(model.messy_rows(seed, 7)))
    _ = view("v t {definition.text()}")
    replies = tasks.map_index(4, i => {
      send("c{i}", "x {searches[i]}\ns {searches[i]} including={name}\nx cancel\n")
    })

    for i, search in searches {
      lines = of_call("s", replies[i])
      expect outcomes(lines).last() == "done"
      expect findings_in(lines) == findings_in(ask(search))
        .filter(line => json.parse(line).at("columns").items().any(it => it.text() == name))
    }
  })
}
