# Hidden Rules in Tables
This is a TCP server for anyone who has inherited tables whose rules nobody wrote down. You upload sample rows as CSV, and it searches them for three kinds of rule:

- A **key** is a set of columns that identifies a row.
- A **dependency** is a set of columns that determines another column.
- A **link** is a set of columns whose values point to a key of another table, or of the same one.

Real data is seldom clean, so you can give a search a tolerance, `max_exceptions`. It then also finds the rules that hold for all but that many rows, and shows you those rows.

Searches run side by side, from small sets of columns to larger ones, and share their row groupings. Each finding is sent as it's found, with the first rows that spoil it and a handle for the rest. If padding, placeholders or old rows hide a rule, search a [view](#views) that cleans and narrows the table. If you have a column in mind, [start from it](#starting-from-one-column).

## Running it
Build the server and start it:

    stet build
    tmp/main --port 7000

It listens on 127.0.0.1 only, with no sign-in, so everyone who can reach it shares all of its tables. They're kept in memory and never written to disk, so a restart loses them. `--cache-mb N` sets how much memory keeps groupings for later calls, which is 512 by default. The server as a whole stays within the machine's or container's memory, or within `STET_MEMORY`, as in `STET_MEMORY=8G`.

Then paste this into bash, in another terminal. It uploads two tables, asks for the keys of `accounts`, and looks for its links to `people`. The later examples use its `upload` function too.

```bash
exec 3<>/dev/tcp/127.0.0.1/7000
upload() { printf 'u upload %s %d\n%s' "$1" "$(printf %s "$2" | wc -c)" "$2" >&3; }
upload people $'id,name\n1,Ann\n2,Bo\n3,Ann\n4,Bo\n'
upload accounts $'iban,owner\nGB01,1\nGB02,1\nGB03,9\nGB04,2\n'
echo 'a keys accounts' >&3
echo 'b links accounts people max_exceptions=1' >&3
echo 'q quit' >&3
cat <&3
```

Among the replies is a link that one account spoils, since there's no person 9:

```json
{"type":"link","call":"b","table":"accounts","columns":["owner"],"to_table":"people","to_columns":["id"],"blank_rows":0,"exact":false,"exceptions":1,"handle":"link/accounts@77e0ffb7db8d3a3eb28634faac51b1d83026fe9e4314e87930f5e29f802604e6/1/people@088fe8d0bdc76e255b801b212f78371ad11a5dcef8cdf6ff4d52c3b2a803c9cd/0","sample":[{"row":3,"cells":["GB03","9"]}]}
```

## The protocol
A request is a line, `TAG COMMAND ARGUMENTS`. You choose the tag, and each reply is a line of JSON that repeats it as `call`. Tags and table names have up to 64 letters, digits, `_`, `-` and `.`. Replies to different calls interleave, so keep reading while you send.

| Command | Replies, by `type` |
|-|-|
| `upload NAME SIZE`, then SIZE bytes of CSV | `uploaded`, with its `name`, `rows` and `columns`. The CSV is UTF-8, and its first row names the columns |
| `view NAME TABLE DEFINITION` | `view`, with its `name`, the table that it's `of`, and its `rows` and `columns` |
| `tables` | `tables`, with each one's columns and number of rows. A view also has `of` and its `definition` |
| `drop NAME` | `dropped`. It's refused while a call is reading that table or view, and while a table has views |
| `keys TABLE [BOUNDS] [including=COLUMN]` | a `key` for each finding, and then `done` |
| `dependencies TABLE [BOUNDS] [including=COLUMN]` | a `dependency` for each, and then `done` |
| `links FROM TO [BOUNDS]` | a `link` for each, and then `done` |
| `exceptions HANDLE [offset=0] [limit=100]` | `page`, with `total`, `rows` and, if there are more, the `next` offset |
| `cancel`, with a running call's tag | none of its own. That call ends with `canceled`, unless it ends first |
| `stats` | `stats`: the `running_calls`, the cache's `groupings` and `cached_bytes`, and how many groupings were `computed` and were `shared` |
| `quit` | `bye` once this connection's calls have ended, and then it closes. Until then, `waiting` after each silent second |

Each search has its own BOUNDS, which are `max_columns=3` and `max_exceptions=0` unless you give others. A search also sends `progress` once it has reported every rule with that many `columns`, and may stop sending it once no larger rule is possible. Closing a connection cancels its calls, but after `quit` you may close your sending side.

A call may end with an `error`, whose `code` is `bad_request`, `bad_csv`, `too_large`, `name_taken`, `unknown_table`, `in_use`, `busy`, `full`, `shutting_down` or `internal`. An error with no `call` closes the connection, as after an unknown command, an upload that's too large or the reuse of a running call's tag.

### Findings
A finding names its `table` and `columns`. A dependency also has the column that it `determines`, and a link has its `to_table` and `to_columns`. A finding is `exact` if it has no `exceptions`. Its `sample` has the first three, or fewer if the rows are very long. Rows are numbered from 1, not counting the header.

| Rule | Its exceptions | `clashes_with` |
|-|-|-|
| key | the rows that repeat an earlier one | the first of them |
| dependency | the rows without their group's most common value | the first row that has it |
| link | the rows whose values no row of the other table has, apart from the `blank_rows` | |

An exact key or dependency is reported if it wouldn't be exact without any one of its columns. A near one is reported if, without any one of them, it would have more than `max_exceptions`.

A link may point to any key that `keys TO` reports with the same `max_columns`, at the search's `max_exceptions` or any lower one. If that includes the empty key, as it does when TO has at most `max_exceptions` + 1 rows, it may also point to any one column of TO. No column or key is linked to itself. Each link is judged by the search's own `max_exceptions`, and comes once. So **raising `max_exceptions` never loses a link:** one to `sort, no` is still found when `no` alone passes for a key.

A link is reported only if each of its columns is filled in for some row that has a match, though not always the same row. A row whose link columns are all empty is one of the `blank_rows`. In any other, an empty cell matches an empty cell of the key, as an optional suffix would. A sample can't tell a spare column from a real one that it never fills in, so **a link through such a column isn't found.** Upload some rows that use it.

A handle works on any connection, for as long as its tables are there. Each page counts the exceptions afresh, which can take a few tenths of a second on the largest tables, so use `limit=1000` to read many.

### Starting from one column
`keys` and `dependencies` take `including=COLUMN`, anywhere among their bounds, on a table or a view:

```bash
exec 3<>/dev/tcp/127.0.0.1/7000
upload seq $'branch,no,sort code\nA,1,x\nA,2,x\nB,1,y\nB,2,y\nC,1,z\n'
echo 'k keys seq including=sort%20code' >&3
echo 'd dependencies seq including=branch' >&3
echo 'q quit' >&3
cat <&3
```

The first gives only the key `no, sort code`, and the second only that `branch` determines `sort code`.

You get just those findings of the whole search that have COLUMN among their `columns`, with the same exceptions and handles. So COLUMN counts toward `max_columns`, is never the column that's determined, and **isn't added to a rule that could do without it:** where `id` is a key, `including=name` doesn't give `id, name`.

COLUMN is the exact name, in which `%` and two hex digits stand for a byte, so `%20` is a space and `%25` is `%`. A column that isn't there, any other `%`, a second `including` or one on `links` is a `bad_request` that ends only its own call.

On a wide table it's far less work. For up to three of 30 columns it makes at most 872 groupings, where the whole search makes up to 4,526.

### Views
A view is a table's cleaned cells, in some of its rows and columns. Here `ref` is padded and writes `NULL` for nothing, so only the view shows that it points to `id`:

```bash
exec 3<>/dev/tcp/127.0.0.1/7000
upload cust $'id,ref\n1,NULL\n2,001\n3, NULL \n4,2 \n5,09\n'
echo 'v view c cust {"trim": ["*"], "unpad": ["ref"], "empty": {"*": ["NULL"]}}' >&3
echo 'l links c c max_exceptions=1' >&3
echo 'q quit' >&3
cat <&3
```

The link has two `blank_rows`, and its one exception is the row to repair, as it was uploaded: `{"row":5,"cells":["5","09"]}`.

The definition is the rest of the line, a JSON object. Its fields are optional, and apply in this order however they're written:

| Field | Value | Effect |
|-|-|-|
| `trim` | a list of columns | Removes spaces (U+0020) at both ends of a cell |
| `unpad` | a list of columns | A cell of only the digits 0 to 9 loses its leading zeros, but keeps one digit |
| `empty` | an object, from column to a list of texts | Cells with those texts become empty |
| `filled` | a list of columns | Keeps the rows where none of them is empty |
| `where` | as for `empty` | Keeps the rows where each column has one of its texts |
| `without` | a list of columns | Leaves them out |

In the first three, `*` stands for every column, and adds to what a column is given by name. Texts in `empty` and `where` first go through the same earlier steps as their column's cells. A view may have no rows, but needs a column, and can't be of another view. A bad definition is a `bad_request` that ends only its own call.

Any search takes a view in place of a table, and finds what it would in a table of those cells, with two differences:
- In samples, pages and `clashes_with`, `row` is the row's number in the upload, and `cells` is the whole row as uploaded.
- No column or key is linked to itself, even between a view and its table, or two views of one table.

A view never changes. If it's dropped and made again, its old handles work only if the upload and the definition are the same, byte for byte. A view that keeps every row shares the cells and groupings of the columns that it doesn't clean, with its table and with other such views. One that removes a row has its own copy of each column that it keeps.

### Limits
A request's line may have 4,096 bytes, including a view's definition. An upload may have 64 MiB, 2,000,000 rows and 256 columns, and a row 1 MiB. A page has up to 1,000 rows, and stops after about 1 MiB. The server holds 1,000 tables and views, and runs 64 calls at once, 16 for each connection. A search ends with `too_large` if it would have to go on from over 500,000 sets of one size.

Once tables and groupings take half of the memory limit, groupings are evicted whatever `--cache-mb` says. An upload, a view or a call that would take them past 70%, or that runs out of memory while it works, ends with `full`. An upload needs room for 24 times its size, and a view for the columns that it copies.

## How long it takes
These times are from four cores, with the default bounds unless others are given.

Finding the keys or the dependencies of 200,000 rows with 31 columns takes about 4 s, and it hardly matters whether the oldest or the newest rows come first. **A search of a very wide table can take a minute or more, however few rows it has,** since 256 columns have 2.8 million sets of three.

**A high tolerance costs time, and brings links that hold only by chance.** On a table `s` of 1,000 rows, with 36 columns of 100 random values, `links s s` takes under a second. It takes about 2 s at `max_exceptions=20`, and from 10 to 20 s at `max_exceptions=100`, depending on the machine. A tolerance near a table's row count can give thousands of links, or far more. At 1,000, that table has 1,260 links of one column, and nearly 800,000 of two.

A small search doesn't wait in line behind large ones, but it shares the cores with them. Searching 1,000 rows with 31 columns takes under half a second alone, and under a second beside four searches for the keys of 1,000,000 rows. Beside those heavy searches for links at `max_exceptions=100`, it takes about 1 s if there are four, 2 to 4 s if there are 16, and 13 to 20 s if there are 60.

## How sure it is
### What's proved
The proofs go from a table in the server's memory to the values in a reply, and hold for a view as for any table.

- **A rule called exact holds for every row.** For a link, that's every row that isn't blank.
- **A finding's exceptions are right.** They're just the rows described under [Findings](#findings), in order and each once, with the right `clashes_with`. A dependency couldn't be made exact by removing fewer rows.
- **A finding and its pages say what was found.** The names and counts are true, paging skips no exception, and each row has the number and cells that you uploaded.
- **A search accepts a key or a dependency only if it needs all of its columns.**
- **A search accepts each link that it tries just when it should:** when it's within your tolerance, and each of its columns is filled in for a row that has a match.
- **Giving up early is safe.** When the check of a dependency or a link stops short, that rule does have too many exceptions.
- **A search with `including` reports only findings that have its column.**
- **A view has just the rows and columns that its definition keeps.**
- **A search gets the row groupings of its own table and columns,** though they're shared, and doesn't end with `done` if one can't be made. While a search is listed as waiting for a grouping, no other search's cancel, no full cache and no dropped table discards it.

The proofs about keys, dependencies and shared work assume that a table's name, with the SHA-256 of its upload and of any definition, tells it from every other. The server also checks two things each time: that an exact key needs all of its columns, and that a view has its table's rows before it uses one of that table's groupings.

### What's only tested
- **That a search misses no rule and repeats none.** It has to consider every rule that it should, and send just those that it accepts, in order and with `progress`. The tests compare it with a slow, plain model on generated tables. They also check that raising `max_exceptions` never loses a link, that `including` loses no finding, and that no column is linked to itself.
- **Reading what you send, and writing the replies' text.** That covers CSV, requests, definitions, handles and hashes, and that a request reaches its search or page as you wrote it.
- **That a view cleans its cells as described,** and that making, searching or dropping one changes no other answer.
- **What happens when calls overlap or are cut short.** Searches share their groupings, stay listed while they wait, and get what they wait for. A cancel reaches only its own call, a table that's in use can't be dropped, and a search that's canceled, cut off, too large or short of memory doesn't end with `done`.
- **That a request still gets its last reply when memory is short.** If memory runs out altogether, a connection may be reset instead.
- **The limits, the timeouts and the largest sizes,** and that searches waste no time on the awkward tables that we know of.
