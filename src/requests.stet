// Reads what clients send. A request is a line of words, and the first is a tag that the client
// chose, which each reply repeats.
import ./pages { Limit }
import ./refusal { Refusal, refusal }
import ./rules { Bounds, Query }
import ./tables { Table }

pub const max_line_size = 4096

// A tag, or a table's name.
pub type Name = Text where 1 <= it.size <= 64 and it.bytes.all(byte => is_name_byte(byte))

fn is_name_byte(byte: u8) -> Bool {
  byte.is_letter() or byte.is_digit() or byte is '_' | '-' | '.'
}

pub type Command =
  | upload(name: Name, size: Size)
  | view(name: Name, table: Name, definition: List<u8>)
  | tables
  | drop(Name)
  | stats
  | keys(NamedQuery)
  | dependencies(NamedQuery)
  | links(from: Name, to: Name, bounds: Bounds)
  | exceptions(handle: Text, offset: Size, limit: Limit)
  | cancel
  | quit
  | refused(Refusal)  // a command that was understood, but has a bad argument

pub data Request { tag: Name, command: Command }

// A query whose table and included column have yet to be looked up.
pub type NamedQuery { pub readonly table: Name, bounds: Bounds, including: List<u8>? }

pub fn NamedQuery.resolve(self, take table: Frozen<Table>) -> Query {
  claim if succeeds { identical(result.table, table) and result.bounds == @bounds }
  claim if @including is some(name) {
    if succeeds {
      result.including is some(column)
        and column < table.columns.size
        and table.columns[column].name.bytes == name
    } else {
      every column in table.columns { column.name.bytes != name }
    }
  }

  name = @including else return Query { table, bounds: @bounds }
  column = table.columns.find_where(it => it.name.bytes == name)
    else fail refusal(:bad_request, "{table.name} has no column {name.utf8_lossy()}")
  Query { table, bounds: @bounds, including: Size(column) }
}

pub fn parse(line: [u8]) -> Request {
  (tag, after_tag) = first_word(line)
  (command, arguments) = first_word(after_tag)
  if command == "view" {
    return Request { tag: parse_name(tag), command: parse_view(arguments) catch e { :refused(e) } }
  }

  words = (line.utf8() else fail refusal(:bad_request, "a request has to be UTF-8")).words().list()
  if words.size < 2 {
    fail refusal(:bad_request, "a request is a tag and then a command")
  }

  Request { tag: parse_name(words[0]), command: parse_command(words[1..]) }
}

// Also returns what follows the word.
fn first_word(bytes: [u8]) -> (Text, [u8]) {
  text = bytes.trim_start()
  end = text.find_where(byte => byte.is_space()) else text.size
  (text[..end].utf8_lossy(), text[end..])
}

// The definition isn't words, and whatever is wrong with it ends only its own call.
fn parse_view(arguments: [u8]) -> Command {
  (name, after_name) = first_word(arguments)
  (table, definition) = first_word(after_name)
  :view(parse_name(name), parse_name(table), definition.trim_start())
}

fn parse_command(words: [Str]) -> Command {
  match words {
    ["upload", name, size] => :upload(parse_name(name), parse_count(size))
    ["tables"] => :tables
    ["drop", name] => :drop(parse_name(name))
    ["stats"] => :stats
    ["cancel"] => :cancel
    ["quit"] => :quit
    else => (parse_call(words) catch e { return :refused(e) })
      else fail refusal(:bad_request, "no command has that name and those arguments")
  }
}

fn parse_call(words: [Str]) -> Command? {
  match words {
    ["keys", name, ..] => :keys(parse_query(name, words[2..]))
    ["dependencies", name, ..] => :dependencies(parse_query(name, words[2..]))
    ["links", from, to, ..] => :links(parse_name(from), parse_name(to), parse_bounds(words[3..]))
    ["exceptions", handle, ..] => parse_page(handle, words[2..])
    else => none
  }
}

fn parse_query(name: Str, words: [Str]) -> NamedQuery {
  table = parse_name(name)
  var including: List<u8>? = none, other_words = List<Str>()
  for word in words {
    if word.strip_prefix("including=") is some(column) {
      if including is not none {
        fail refusal(:bad_request, "a search may include one column")
      }

      including = column.bytes.percent_decode()
        else fail refusal(:bad_request, "{word} has a % without two hex digits")
    } else {
      other_words.push(word)
    }
  }

  NamedQuery { table, bounds: parse_bounds(other_words), including }
}

fn parse_bounds(words: [Str]) -> Bounds {
  var bounds = Bounds {}
  for word in words {
    match word.cut('=') {
      ("max_columns", some(count)) => bounds.max_columns = parse_count(count)
      ("max_exceptions", some(count)) => bounds.max_exceptions = parse_count(count)
      else => fail refusal(:bad_request, "{word} isn't max_columns=N or max_exceptions=N")
    }
  }

  bounds
}

fn parse_page(handle: Str, words: [Str]) -> Command {
  var offset: Size = 0, limit: Limit = 100
  for word in words {
    match word.cut('=') {
      ("offset", some(count)) => offset = parse_count(count)
      ("limit", some(count)) => {
        limit = Limit.of(parse_count(count))
          else fail refusal(:bad_request, "a page has from 1 to {pages.max_page_rows} rows")
      }
      else => fail refusal(:bad_request, "{word} isn't offset=N or limit=N")
    }
  }

  :exceptions(handle, offset, limit)
}

fn parse_name(word: Str) -> Name {
  Name.of(word) else fail refusal(:bad_request, "a name has up to 64 letters, digits, _, - and .")
}

fn parse_count(word: Str) -> Size {
  number = word.parse_digits(10) else fail refusal(:bad_request, "{word} isn't a count")
  Size.of(number) else fail refusal(:bad_request, "{word} is too large")
}
