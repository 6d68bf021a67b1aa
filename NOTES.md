# Notes

## Open questions about the spec
- **Who may call?** The spec has no accounts, and the rows are a bank's. So the server listens on 127.0.0.1 only, and everyone who can reach it shares all of its tables.
- **Must tables outlast a restart?** They're samples, so they're kept in memory only, and never written to disk.
- **What is an empty cell?** For keys and dependencies it's a value like any other. For a link, a row whose columns are all empty points nowhere, as with a foreign key that may be null. It's no exception, and the finding says how many such rows there are.
- **How near is "nearly"?** Each search says how many exceptions a rule may have. The default is none.

## Rules that must always hold
1. A rule called exact holds for every row that I uploaded.
2. An exception count is exact, and paging through the handle gives me just those rows, each once.
3. A reported key has no column that it could do without.
4. A search that ends with `done` has missed no rule within the bounds that I gave it.
5. Canceling a search, or losing its connection, never discards work that another is still using.
6. Searches that need the same row grouping share it.
