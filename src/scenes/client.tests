// What the scenes share: talking to the server as a client does, and reading its replies.
// Rows are numbered from 1 throughout, as they are in replies.
import json
import server/scenarios { write_bytes, write_bytes_until }

// ## Sending on a named connection, which stays open

// Returns the lines that arrive.
pub fn send(connection: Str, text: Str) -> List<Text> {
  lines_of(write_bytes(connection, text, 1s).bytes())
}

// Reads nothing.
pub fn send_only(connection: Str, text: Str) {
  _ = write_bytes_until(connection, text, 0s, _ => true)
}

pub fn send_upload(connection: Str, name: Str, csv: Str) -> List<Text> {
  send(connection, "u upload {name} {csv.size}\n{csv}")
}

// Follows a handle through all of its pages, and returns the numbers of each page's rows.
pub fn pages_of(connection: Str, handle: Str, limit: Int) -> List<List<Int>> {
  var found = List<List<Int>>(), offset = 0
  loop {
    [line] = send(connection, "p exceptions {handle} offset={offset} limit={limit}\n")
      else panic("a page is one line")
    page = json.parse(line)
    found.push(page.at("rows").items().map(it => it.at("row").int()))
    offset = page.at("next").opt_int() else return found
  }
}

// ## Reading lines that have arrived

pub fn lines_of(bytes: [u8]) -> List<Text> { bytes.utf8_lossy().lines().map(line => line) }

// Returns the lines that answer one call.
pub fn of_call(tag: Str, lines: [Text]) -> List<Text> {
  lines.filter(line => line.contains("\"call\":\"{tag}\""))
}

// Returns each line's type, or for an error its code.
pub fn outcomes(lines: [Text]) -> List<Text> { lines.map(line => outcome(line)) }

fn outcome(line: Str) -> Text {
  reply = json.parse(line)
  reply.at("code").opt_text() else reply.at("type").text()
}

pub fn findings_in(lines: [Text]) -> List<Text> { lines.filter(line => is_finding(line)) }

fn is_finding(line: Str) -> Bool { outcome(line) is "key" | "dependency" | "link" }

pub fn handles_in(lines: [Text]) -> List<Text> {
  findings_in(lines).map(line => json.parse(line).at("handle").text())
}

// Says what a finding's line holds, with the rows that its handle leads to.
pub fn describe(line: Str) -> Text {
  found = json.parse(line)
  rows = pages_of("reader", found.at("handle").text(), 2).flatten()
  expect found.at("exceptions").int() == rows.size and found.at("exact").bool() == rows.is_empty()
  expect found.at("sample").items().map(it => it.at("row").int()) == rows.first_items(3)

  from = "{found.at("table").text()}{found.at("columns").items().map(it => it.text())}"
  match found.at("type").text() {
    "key" => "{from} is a key but for {rows}"
    "dependency" => "{from} determines {found.at("determines").text()} but for {rows}"
    else => {
      to = "{found.at("to_table").text()}{found.at("to_columns").items().map(it => it.text())}"
      "{from} points to {to} but for {rows} and {found.at("blank_rows").int()} blanks"
    }
  }
}

// ## One request at a time, on the connection "a"

// Gives the request a tag, and returns the lines that arrive.
pub fn ask(request: Str) -> List<Text> { send("a", "s {request}\n") }

// The upload has to be accepted. Its CSV may have " / " between its lines.
pub fn upload(name: Str, csv: Str) {
  expect outcomes(send_upload("a", name, csv.replace(" / ", "\n"))) == ["uploaded"]
}

// Makes a view, and returns its number of rows.
pub fn view(arguments: Str) -> Int { json.parse(ask("view {arguments}")[0]).at("rows").int() }

pub fn outcome_of(request: Str) -> Text { outcomes(ask(request)).join(" ") }

// Says what each of a search's replies holds.
pub fn replies_to(search: Str) -> List<Text> {
  ask(search).map(line => if is_finding(line) {
    describe(line)
  } else if outcome(line) == "progress" {
    "progress {json.parse(line).at("columns").int()}"
  } else {
    outcome(line)
  })
}

// Describes the findings of a search that has to end with `done`.
pub fn findings_of(search: Str) -> List<Text> {
  replies = replies_to(search)
  expect replies.last() == "done"
  replies.filter(reply => reply != "done" and not reply.starts_with("progress"))
}

// The line of a search's only finding.
pub fn only_finding(search: Str) -> Text {
  [line] = findings_in(ask(search)) else panic("the search has one finding")
  line
}

// ## Watching the server

pub fn stat(name: Str) -> Int { json.parse(send("observer", "s stats\n")[0]).at(name).int() }

pub fn groupings_made_by(search: Str) -> Int {
  before = stat("computed")
  _ = findings_of(search)
  stat("computed") - before
}
