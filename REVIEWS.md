# Reviews

## 2027-01-09, second review, of commit 6d2eb43
Three more bugs, all in the time that searches take. I saw no wrong answer, lost data, panic or hang. The code hasn't changed since the review below, so what it lists is still open. Times are from `stet build`, on four cores, with the default bounds and a fresh server. The tables come from this:

```python
import random
def table(rows, columns, values):
    r, texts = random.Random(1), [str(n) for n in range(values)]
    print("id," + ",".join(f"c{i}" for i in range(columns)))
    for k in range(rows): print(f"{k}," + ",".join(r.choices(texts, k=columns)))
```

### Bugs
**1. A small search takes minutes while someone else searches large tables.** Upload `table(1000, 30, 100)`, which is 91 KB, as `s`, and `table(1000000, 28, 10)` as each of `b0` to `b7`. On one connection, start `keys b0` to `keys b7`. A second later, send `keys s` on another.

- Right: `done` within seconds. SPEC.md has a team making concurrent calls, and README.md says that searches run side by side. Alone it takes 0.2 s, so a ninth of the machine would finish it in about 2 s.
- Seen: `done` after **145 s**, only 20 s before the last of the large searches ended. Beside one, three and four of them, it took 2 s, 42 s and 62 s.

**2. `dependencies` takes minutes if some columns are filled in only for the newer rows.** That's how a table looks when columns were added over the years, and it's exported oldest first. Upload this 49 MB table as `t`, and send `dependencies t`:

```python
import random
r, rows = random.Random(1), 1000000
print("id," + ",".join(f"c{i}" for i in range(30)))
for k in range(rows):
    print(f"{k}," + ",".join(str(r.randrange(10)) if i < 10 or k >= rows * 0.9 else "" for i in range(30)))
```

- Right: that `id` determines each of the 30 others, in about the 22 s that it takes with the same rows in reverse order.
- Seen: the same 30 findings, and `done` after **302 s**. With `rows` at 200,000, it's the size for which README.md gives "about 6 s". That took **64 s**, and 7 s in reverse order.

**3. Many searches at once take six times as long as the same searches in turn.** Upload `table(1000, 40, 4)`, which is 84 KB, as each of `t0` to `t63`. Start `keys` on all of them, 16 on each of four connections, as the limits allow.

- Right: all are `done` in about the 28 s that they take one after another, at under half a second each.
- Seen: the last was `done` after **168 s**, though `computed` was only 7% higher. With a connection for each, 4, 16 and 64 searches took 2 s, 12 s and 157 s, and none of the 64 ended before 155 s.

### For the owner to decide
1. **Reading all of a large rule's exceptions is slow,** since each page counts them afresh, as README.md says. In 2,000,000 rows, a dependency's 100,036 exceptions took 38 s at `limit=1000`. A page of one row took 0.35 s too, so at the default limit it would be about six minutes. Should the server keep a handle's exceptions for a while, or allow larger pages?
2. **A very wide table is slow however few rows it has.** `keys` on `table(200, 255, 2)`, which is 104 KB, takes 80 s, and finds only `id`. It groups 2.8 million sets of columns, though three columns of 0s and 1s can't tell 200 rows apart. README.md promises no time for such a table. Is that acceptable?

### What I tried
Besides the timings above, all of this held up:

- Slow clients on real sockets: an upload spread over 80 s, 14 MB of replies read slowly for 90 s, and 80 s of silence. An upload or a line that stalls is cut off after 60 s, with no reply, and leaves no table.
- Requests sent a byte at a time during a search, 20,000 searches sent without waiting, 900 open connections, and bytes after `quit`.
- Tags and CSV that look like HTTP, stray CRs and quotes, and odd definitions read back through `tables`.
- 400 rounds of upload, view, search, cancel or disconnect, and drop, with `STET_MEMORY=400M`. No grouping was left behind, and nothing was refused as `full`.
- Uploads of 64 MiB with 16 million cells that differ within their columns, and views of them, alone and beside searches. Eight large uploads at once, and uploads that don't fit in memory.
- Paging through those 100,036 exceptions, which were just the rows that I had planted.

I didn't compare small tables with a model again, or check what README.md calls proved.

## 2027-01-09, of commit 18555f0
Two bugs, both in the time that `links` takes. I saw no wrong answer, lost data, panic or hang. Times are from `stet build`, on four cores, with the default bounds unless others are given.

### Bugs
**1. `links` takes minutes on a table of 1,000 rows whose columns have the same range of values.** Scores and percentages are like that. Upload this 109 KB table as `s`, and send `links s s`:

```python
import random
r = random.Random(1)
print("id," + ",".join(f"s{i}" for i in range(36)))
for k in range(1000): print(f"C{k}," + ",".join(str(r.randrange(100)) for _ in range(36)))
```

- Right: no link, and `done` within seconds. `keys s` takes 0.1 s, and `dependencies s` 0.8 s. No pair of columns has all of its values in another pair, so there can be no link of three. Plain Python shows that in 0.9 s.
- Seen: `progress` for 2 at once, then nothing for **248 s**, and then `done` with no link. With 15, 20 and 30 such columns, it took 0.9 s, 7 s and 98 s.

**2. `links` from a narrow table to a wide one goes on for minutes after its last possible link.** Upload `ref,owner / P1,70001 / P2,70002 / P3,70001` as `pay`, and this 25 MB table as `cust`. Then send `links pay cust`:

```python
import random
r = random.Random(1)
print("id," + ",".join(f"c{i}" for i in range(120)))
for k in range(100000): print(f"{k}," + ",".join(str(r.randrange(10)) for _ in range(120)))
```

- Right: the one link, from `owner` to `id`, and `done` within seconds. `pay` has two columns, so no link can have three. With `max_columns=2`, the same link and `done` take 3 s.
- Seen: the link at once, `progress` for 2 after 4 s, and `done` after **158 s**. By then `computed` in `stats` was over 300,000.

### For the owner to decide
README.md or NOTES.md names each of these, but they could hurt a user.

1. **A link of several columns may be found at no tolerance, while a weaker one is called exact.** `ac` is `sort,no / A,1 / A,2 / A,3 / B,3 / B,4 / B,5 / B,5`, and `mv` is `sort,no / A,1 / B,3 / B,1 / A,4`. Rows 3 and 4 of `mv` point to no account. `links mv ac` gives nothing with `max_exceptions` of 0 or 1. From 2 to 4 it gives only `no` to `no`, exact, and from 5 to 8 also `sort` to `sort`, exact. So no search shows the two rows to repair. It's like the fault that was mended for links to small tables. Should a higher tolerance keep the keys that a lower one links to?
2. **`including` leaves out a rule that doesn't need the column,** which is the open question in NOTES.md. On `id,name / 1,Ann / 2,Ann / 3,Bo`, `keys t including=name` gives no key. I'd keep that, since SPEC.md says that a key has no unnecessary column.
3. **Some small slips close the connection, and so cancel all of its searches.** I saw it for a blank line, `drop a/b`, `keys` with no table, and `including=café` sent in Latin-1. Should those end only their own call?

I didn't list the gaps that the owner has already settled, such as no sign-in, tables lost at a restart, and links through unused columns.

### What I tried
- About 150,000 searches of small random tables and views, against a model written in Python from README.md. They had ties, odd names and cells, both line endings, every column as `including`, and paging. Four clients ran at once, with the cache on and off. All agreed.
- Broken and odd CSV, definitions, handles and requests, the largest bounds, and an upload that's cut short.
- Tables of 2,000,000 rows and of 256 columns, with 16 heavy searches at once. Other clients were answered at once, and so were cancels.
- Ten clients that uploaded, made views, searched, canceled and disconnected, with `STET_MEMORY` at 200M, 400M and 2G. Each search that ended with `done` matched a run with plenty of memory, and each refusal was `full`.
- A drop and a shutdown during a search, and closing the sending side after `quit`.

### What's called proved
In a scratch copy I made these six slips together, and `stet prove` still passed. They aren't in the program. README.md now says that these jobs are only tested.

- A view unpads a column only if it also trims it.
- Every upload gets the same hash.
- `keys` drops its included column after looking it up.
- A search hands back another search's ticket to the cache.
- A set whose judging was canceled is skipped, and the walk goes on.
- A search for links skips a key that it has no memory to try, and goes on to `done`.
