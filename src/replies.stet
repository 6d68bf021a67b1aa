// Writes what the server sends. Each reply is a JSON object on a line of its own.
import format { Flat }
import json { Json }
import ./refusal { Code, Refusal }
import ./tables { Table }

pub type Reply = uploaded(TableInfo) | tables(TableList) | error(Problem)

pub Reply is Json { tag = :member("type") }

pub data TableInfo { name: Text, rows: Int, columns: List<Text> }
pub data TableList { tables: List<TableInfo> }
pub data Problem { code: Code, message: Text }

data Envelope is Json { call: Text?, reply: Flat<Reply> }

// There's no tag when the reply is about the whole connection.
pub fn line(tag: Str?, reply: Reply) -> Text {
  "{json.encode(Envelope { call: tag, reply: Flat(reply) })}\n"
}

pub fn table_info(table: Table) -> TableInfo {
  TableInfo { name: table.name, rows: table.row_count, columns: table.columns.map(it => it.name) }
}

pub fn error(refusal: Refusal) -> Reply {
  :error(Problem { code: refusal.code, message: refusal.message })
}
