# Notes

## Rules that must always hold
1. A rule called exact holds for every row that I uploaded, or on a view, for every row of that view as cleaned. An exception count is exact too, and paging through the handle gives me just those rows, each once.
2. An exception always shows the number and cells of the row that I uploaded.
3. A reported key or dependency has no column that it could do without, even one that I named in `including`.
4. Every column of a reported link is filled in for some row that has a match.
5. A search that ends with `done` has reported every rule within the bounds that I gave it, each once, whatever else is running. One that's cut short never ends with `done`.
6. A search with `including` gives me just those findings of the whole search that have my column among their `columns`: all of them, with the same exceptions and handles.
7. Raising `max_exceptions` never loses a link.
8. Searches that need the same row grouping share it. Canceling a search, or losing its connection, never discards work that another is still using.
9. Making, searching or dropping a view never changes an answer about its table or another view.
10. A call that the server has no memory for ends with an error. It never hangs, and it works again once there's room.

## Other rules that a user would notice

### Tables
- Every column needs a name of its own, and every row a cell for each column. A blank line is a row of one empty cell, so it's refused in a wider table. A byte-order mark is ignored.
- Cells are compared as exact text, so `7`, `07` and ` 7` differ unless a view cleans them. A quoted empty cell is the same as an unquoted one.
- A table never changes. To replace one, drop it and upload again. Its old handles then work only if the upload is the same, byte for byte.
- Uploads arrive side by side, but they're parsed and views are made one at a time, so one may wait some seconds for others.

### Findings
- In keys and dependencies, an empty cell is a value like any other.
- A key or a dependency may have no columns. A constant column is determined by none, and the key of a table with one row or none is empty.
- A key determines every other column, and those dependencies are reported like any others.
- If a group has two most common values, the one that came first is taken to be right.
- A link has at least one column. Whenever a search may link to any one column, it sends `progress` for 1, even if the table has no rows.
- A link within one table may share some columns with its key, as `branch, manager` does with `branch, id`. Two uploads of the same bytes are two tables, so a column of one may link to its twin in the other.
- A search's findings come in the same order every time, and `including` keeps that order.

### Searches from one column
- In `including=COLUMN`, hex digits may be of either case, and `+` and `=` stand for themselves. A bad `%`, a second `including` or one on `links` is refused before the table is looked up, like any bad bound.
- `progress` stops once no larger set with the column could give a rule.
- Only sets that have the column count toward the 500,000 that a search may go on from.

### Views
- A view's definition runs from the first byte after the spaces that follow TABLE to the end of the line, so a space at its end counts for handles. The name of the view's table doesn't.
- `tables` gives a view's `definition` as a JSON object, without the spaces that it was written with. So a view that's made again from the listing may not take the old one's handles.
- A list in a definition may name a column twice. `null` is a value of the wrong type, and half a surrogate pair is bad JSON. In `filled`, `where` and `without`, `*` is just a column's name.
- A `view` with several faults is refused for its table first, then its name, and then its definition. If its table is dropped while it's being made, it's `unknown_table`.
- A view keeps every row if its `filled` and `where` happen to remove none. It then also shares the groupings of a column that it names, if cleaning changes none of that column's cells.

### Connections
- A line of over 4,096 bytes closes the connection, even if it's a view's. So a definition can't name every column of a very wide table.
- Searches of about one size take turns, whoever started them.
- A search pauses while its client isn't reading. A client that reads nothing for 60 s while replies are waiting is disconnected, and so is one that sends no first request in that time.
- A shutdown doesn't wait for searches. They end without `done`.
