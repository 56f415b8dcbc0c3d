# Reviews
The three bugs below have since been fixed, and each has a script in slow/.

## 2027-01-09, of 94b7af1
Two bugs, both under heavy load. No wrong charge, wrong invoice or lost record was found.

### Bugs
Both use the example plan, with families `f0`, `f1` and so on, each with one line, 5 minutes and
`rollover_from` 2027-01. Calls are to 447700900123, for 20 to 109 seconds, from January to May 2027.
The program came from `stet build`, and shared four cores with its clients.

**1. A client that keeps reading is cut off with `store_down`, though the store is well.**
- Input: Client A sends records 2 to 101 of `f0` to `f999`, and reads its 100,000 `waiting` replies.
  From then on it reads about 300 lines a second. Client B sends record 1 of those families. It then
  sends 800,000 records of `f1000` to `f1999`, in order, as fast as they're taken.
- Right answer: A gets all 100,000 answers. README.md says that a waiting record's "answer will
  follow", and NOTES.md drops a client only if it reads nothing for a minute.
- What it did: After 62 to 68 seconds and about 20,000 answers, A got
  `{"status":"closing","reason":"store_down"}`, in four runs of four. The log said "the store failed:
  saved rows weren't read in time". Sending A's records again fetched every answer.
- A client that read 1,000 lines a second was also cut off, after 65,800, while all of B's records
  were priced. It didn't happen with B at 5,000 a second or fewer, or when A finished in a minute.

**2. Records take minutes instead of seconds when families are spread over many connections.**
- Input: Records 1 to 500, or 1 to 1,000, of `f0` to `f999`, each dealt to a connection at random.
  All the connections send at once, and read their replies as they come. No limit is reached.
- Right answer: About the time that the same records take on fewer connections. The pricing is the
  same, and SPEC.md asks for thousands of records at once.
- What it did: Every record was priced, in the times below, and the server kept one core busy
  throughout.

| Records | 50 connections | 1,000 connections |
|-|-|-|
| 1,000,000, shuffled | 34 s | 260 s |
| 500,000, shuffled | 16 s | 112 s |
| 500,000, dealt in the order of their numbers | 23 s | 88 s |
| 500,000, shuffled, but each family on its own connection | not tried | 6 s |

### For the owner to decide
The notes allow each of these, but each could hurt a user. All were tried, with the example plan and
smith's `rollover_from` at 2027-01.
1. **Changing a family's minutes changes what a past month rolls over.** Smith uses all 2 of
   January's minutes, and its invoice shows none left. Raised to 100 minutes, it has 198 for
   February. The other way round, January's invoice shows 90 of 100 left, and after a cut to 2 none
   of them rolls over. The ticket says that each month has the loaded plan's minutes.
2. **Rollover can cost a family more** (the open question in NOTES.md). Record 1 is 120 seconds on
   1 February, and record 2 is 120 seconds on 29 January. They cost 0.2000 with rollover, which
   leaves February's own minutes unused, and nothing without it.
3. **A mistyped month is invoiced for good.** Asking for 2028-01 in place of 2027-01 took January's
   and February's calls. January's invoice was then empty, and January 2028 can't have its own.
4. **A line that leaves the plan can stop its family's billing.** Its last record is refused as
   `unknown_line`, and the other lines' later records wait, uninvoiced, until that gap is filled.
   If the whole family leaves, its waiting records aren't billed until it's put back.
5. **A record can't be taken back.** One with a far too high number waits for good. If a gap was
   filled with a call of 0 seconds, the real record is a `conflict` when it turns up.

### What else was tried
- A separate model matched every field of about 110,000 answers, and of invoices and drafts among
  them, through repeats, gaps, four clients, kills and new plans, in 14 zones and years from 1970 to
  9998. Havana in 2027 was left out, since the program's zone data is newer and differs there.
- Odd times, numbers, JSON and months, the server's replies sent back to it, and mistyped plans.
- Kills under load, after which the invoices added up to the bills. Shutdowns with up to 3,000 busy
  clients, each of which heard about every record that it had been told was waiting.
- Each data file cut short, removed or with a bit flipped, and a second server through a link. The
  server refused to start, ended the connection, or gave the same answers. With its folder moved,
  removed or replaced in use, it went to `store_down`, though it priced one more record just after
  the move.
- A million waiting records, 30 MB sent ahead, a client that stops reading, 8,000 connections, an
  invoice of two million records (3.4 s), and one for over 922 trillion. All went as NOTES.md says.

`closing` with `busy`, and data from older builds, weren't tried.

## 2027-01-09, second review, of c177eb9
This one looked where the first didn't. It found one more bug, which takes millions of repeats, and
no wrong charge, wrong invoice or lost record. The first review's two bugs weren't tried again.

### Bug
**A client that keeps resending its waiting records is reset, and gets neither its `still_waiting`
list nor its answers.**
- Input: With the example plan, one client sends smith's records 2 to 10,001, each 60 seconds from
  447700900001 to 447700900123 at 2027-01-08T12:00:00Z. It sends them again and again on that
  connection, and reads every `waiting` reply as it comes. Then one of the things in the table
  happens. A client that retried once a minute would reach 700 times in 12 hours.
- Right answer: At SIGTERM, or when the client closes its sending side, it gets 10,000
  `still_waiting` lines. When the gap is filled, it gets its answers. README.md says that sending a
  record again "is always safe" and that a waiting record's "answer will follow", and NOTES.md has
  no limit on repeats.
- What it did: It reset the connection, with none of those lines and no `closing`. The log said
  "task stopped: Memory (its limit is 524288 KB…". The operator's list at SIGTERM was complete, and
  after the gap was filled, a new connection fetched every answer.

| Records waiting | Then | Fine when sent | Reset when sent |
|-|-|-|-|
| Smith's 10,000 | SIGTERM | 500 times | 700, 900, 1,000 or 1,500 times |
| Smith's 10,000 | The client closes its sending side | not tried | 700 or 1,000 times |
| Smith's 10,000 | Another client sends record 1 | 700 times | 1,000 or 1,500 times |
| 10,000 in each of 100 families, with names of 36 or 64 characters | SIGTERM | 4 times | 5 times |

With `STET_MEMORY=128M`, a client that sent a million waiting records just once, and closed its
sending side, was also reset with no list. With 256M it got the list.

### For the owner to decide
The notes allow each of these, but each could hurt a user. All were tried, with the example plan.
1. **A call with a mistyped year drops out of the invoices, and nothing shows it.** Smith's record
   1, of 600 seconds, starts in 2072 in place of 2027. It's priced at 0.8000, using that month's
   minutes, and the corrected record is a `conflict`. The invoices for January and February 2027
   leave it out and have `waiting` 0. No field counts the records that are held for a later month.
2. **A call that waits through a change of prices pays the new ones.** Record 2, of 600 peak seconds
   to 12125550100, waits while that rate is 0.4000. After a restart with 0.8000 its gap is filled,
   and it costs 8.0000. It would have cost 4.0000 if record 1 had come on time.
3. **A family is known only by its name.** Renamed from `smith` to `smyth`, with the same lines, it
   starts again from record 1, with new minutes. Its record 2 then waits, and sending record 1 under
   the new name puts that call on both names' invoices. The other way round, a new customer who's
   given the name `smith`, with other lines, is invoiced for the old one's uninvoiced calls.
4. **A hundred families with gaps can use up everyone's room to wait.** Once they have 10,000
   waiting each, smith's record 2 is refused if it comes just before record 1. That leaves a gap, so
   record 3 is refused too, and so on until record 2 is sent again.
5. **A mistyped `--data` starts an empty store,** with only a warning in the log. Smith's invoice
   for a month with calls then came to 0.0000, and its next record waited for record 1.
   `DATA_THERE=1` makes the server refuse to start, but README.md doesn't mention it.

### What else was tried
- Data from three older builds (0d62b05, 84b6d27 and bcfdec6), stopped or killed, with up to 200,000
  records, and then opened with rollover on. Every answer and invoice matched those from data that
  this build had written. Going back, the older builds opened or refused the data as README.md
  says, and nothing was lost.
- `closing` with `busy`, under a limit of 256 files. The other clients were all served.
- The time limits, on a real clock: 30 seconds for a line, and ten silent minutes with and without
  an answer owed. Clients that read 10, 50 or 200 lines a second for about five minutes got all of
  their 50,000 answers. One that read 2 a second was dropped as if it had read nothing.
- Lines of 4,096 and 4,097 bytes, split or with CRLF. A blank, long or unfinished line after 10,000
  records, read late. Deep nesting, repeated fields, bad UTF-8, and odd rates, hours and zone names.
- Every week from 2024 to 2028, as one call, in 598 zones, against the system's zone data (2025b).
  Bands and months matched in 583. The rest are in Morocco, Western Sahara, Canada and Cuba from
  late 2026, and Moldova from 2024. The program's data is newer, and there was none to check it by.
- Plans of a million families or 500,000 prefixes, and a client that's owed answers in a million
  families. Eight million records in 200,000 families, then a kill, and 400,000 invoices, all right.
- 5,000 connections sending at once, a shutdown with 6,000 busy, and 12 clients that each sent 28 MB
  before reading. A server that was paused for 70 seconds under load answered every record.
- A limit on file size (`store_down`, and all was priced after a restart), one data folder inside
  another, `--data .`, and Ctrl-C twice. SIGHUP ends the server at once, with no list.

A disk that's really full or slow, backups, and a run of many hours weren't tried.
