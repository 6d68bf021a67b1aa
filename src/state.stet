// The state that all connections share. A change runs on a draft, so if it fails or panics, the
// state stays as it was and the other connections carry on.
import shared_state { SharedState, Visitor }
import ./calls { Calls }
import ./refusal { refusal }
import ./tables { Table }

const max_tables = 1000

pub shared port Shared = SharedState<State>

pub type State {
  tables: shared_state.Table<Text, Frozen<Table>> = shared_state.Table(),
  pub calls: Calls = Calls(),
}

fn State.visit_tables(edit self, edit visitor: Visitor) {
  @tables.visit(edit visitor)
  @calls.visit_tables(edit visitor)
}

pub fn new() -> SharedState<State> { shared_state.new(State {}, State.visit_tables) }

pub fn State.add_table(edit self, take table: Frozen<Table>) {
  name = copy table.name

  // A view's table may have been dropped, or even replaced, while the view was being made.
  if table.view is some(view) and @table(view.upload.name).id() != view.upload.id() {
    fail refusal(:unknown_table, "the table {view.upload.name} was dropped")
  }

  @check_name_is_free(name)
  if @tables.size() >= max_tables { fail refusal(:full, "the server has {max_tables} tables") }
  @tables.put(name, table)
}

fn State.check_name_is_free(self, name: Str) {
  if @tables.has(name) { fail refusal(:name_taken, "there's already a table {name}") }
}

// Returns the table that a new view is to be made of. This saves making one that can't be added.
pub fn State.upload_for_view(self, name: Str, of: Str) -> Frozen<Table> {
  table = @table(of)
  @check_name_is_free(name)
  if table.view is not none {
    fail refusal(:bad_request, "{of} is a view, so it can't have views")
  }

  table
}

// A table that a call is reading stays, so that the call's handles work when they arrive.
pub fn State.drop_table(edit self, name: Str) -> Frozen<Table> {
  table = @table(name)
  if @tables.keys_where((_, it) => it.view?.upload.name == name).min() is some(view) {
    fail refusal(:in_use, "{name} has the view {view}")
  }

  if @calls.is_reading(name) { fail refusal(:in_use, "a running call is reading {name}") }
  @tables.remove(name)
  table
}

pub fn State.table(self, name: Str) -> Frozen<Table> {
  @tables.get(name) else fail refusal(:unknown_table, "there's no table {name}")
}

pub fn State.all_tables(self) -> List<Frozen<Table>> {
  @tables.keys().sorted().map(name => @tables.at(name))
}
