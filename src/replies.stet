// Writes what the server sends. Each reply is a JSON object on a line of its own.
import format { Flat }
import json { Json, RawJson }
import ./handles
import ./pages { Page, ShownException }
import ./refusal { Code, Refusal }
import ./rules { Columns, Finding }
import ./tables { Table }

const sample_size = 3  // A finding comes with this many of its exceptions.

pub type Reply =
  | uploaded(TableInfo)
  | view(TableInfo)
  | tables(TableList)
  | dropped
  | stats(Stats)
  | key(KeyFound)
  | dependency(DependencyFound)
  | link(LinkFound)
  | progress(Progress)
  | page(Page)
  | done
  | canceled
  | waiting
  | bye
  | error(Problem)

pub Reply is Json { tag = :member("type") }

// Only a view has `of`, and only in a TableList does it have its `definition`.
pub data TableInfo {
  name: Text,
  of: Text?,
  rows: Int,
  columns: List<Text>,
  definition: RawJson? = none,
}

pub data TableList { tables: List<TableInfo> }
pub data Stats { running_calls: Int, groupings: Int, cached_bytes: Int, computed: Int, shared: Int }
pub data KeyFound { table: Text, columns: List<Text>, evidence: Flat<Evidence> }

pub data DependencyFound {
  table: Text,
  columns: List<Text>,
  determines: Text,
  evidence: Flat<Evidence>,
}

pub data LinkFound {
  table: Text,
  columns: List<Text>,
  to_table: Text,
  to_columns: List<Text>,
  blank_rows: Int,
  evidence: Flat<Evidence>,
}

pub data Evidence { exact: Bool, exceptions: Int, handle: Text, sample: List<ShownException> }
pub data Progress { columns: Int }
pub data Problem { code: Code, message: Text }

data Envelope is Json { call: Text?, reply: Flat<Reply> }

// There's no tag when the reply is about the whole connection.
pub fn line(tag: Str?, reply: Reply) -> Text {
  "{json.encode(Envelope { call: tag, reply: Flat(reply) })}\n"
}

pub fn table_info(table: Table) -> TableInfo {
  TableInfo {
    name: table.name,
    of: table.view?.upload.name,
    rows: table.row_count,
    columns: table.columns.map(it => it.name),
  }
}

pub fn listing(table: Table) -> TableInfo {
  definition =
    table.view.map(view => RawJson.read_json(view.definition) else panic("it was read as JSON"))
  TableInfo { ..table_info(table), definition }
}

spec fn Evidence.is_true_of(self, finding: Finding) -> Bool {
  count = finding.rule.exception_count()
  @exact == (count == 0)
    and @exceptions == count
    and min(count, 1) <= @sample.size <= min(count, 3)
    and every at, shown in @sample {
      shown.shows(finding.rule.table().value, finding.exceptions[at])
    }
}

spec fn is_named(set: Columns, table: Str, names: [Text]) -> Bool {
  table == set.table.name
    and names.size == set.columns.size
    and every at, name in names { set.table.columns.get(set.columns[at])?.name == name }
}

fn evidence_of(finding: Finding) -> Evidence {
  claim result.is_true_of(finding)

  Evidence {
    exact: finding.exceptions.is_empty(),
    exceptions: finding.exceptions.size,
    handle: handles.of(finding.rule),
    sample: pages.page(finding, 0, sample_size).rows,
  }
}

pub fn finding(finding: Finding) -> Reply {
  claim if finding.rule is :key(key) {
    result is :key(said)
      and is_named(key, said.table, said.columns)
      and said.evidence.value.is_true_of(finding)
  }

  claim if finding.rule is :dependency(from, target) {
    result is :dependency(said)
      and is_named(from, said.table, said.columns)
      and from.table.columns.get(target)?.name == said.determines
      and said.evidence.value.is_true_of(finding)
  }

  claim if finding.rule is :link(from, to) {
    result is :link(said)
      and is_named(from, said.table, said.columns)
      and is_named(to, said.to_table, said.to_columns)
      and said.blank_rows == finding.rule.blank_count()
      and said.evidence.value.is_true_of(finding)
  }

  evidence = Flat(evidence_of(finding))
  match finding.rule {
    :key(key) => :key(KeyFound { table: key.table.name, columns: names_of(key), evidence })
    :dependency(from, target) => :dependency(DependencyFound {
      table: from.table.name,
      columns: names_of(from),
      determines: from.table.columns[target].name,
      evidence,
    })
    :link(from, to) => :link(LinkFound {
      table: from.table.name,
      columns: names_of(from),
      to_table: to.table.name,
      to_columns: names_of(to),
      blank_rows: finding.blank_rows,
      evidence,
    })
  }
}

fn names_of(set: Columns) -> List<Text> {
  set.columns.map(column => set.table.columns[column].name)
}

pub fn error(refusal: Refusal) -> Reply {
  :error(Problem { code: refusal.code, message: refusal.message })
}
