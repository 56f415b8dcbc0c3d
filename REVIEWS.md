# Reviews

## 2027-01-09, of 94b7af1
Two bugs, both under heavy load. No wrong charge, wrong invoice or lost record was found.

### Bugs
Both use the example plan, with families `f0`, `f1` and so on, each with one line, 5 minutes and
`rollover_from` 2027-01. Calls are to 447700900123, for 20 to 109 seconds, from January to May 2027.
The program came from `stet build`, and shared four cores with its clients.

**1. A client that keeps reading is cut off with `store_down`, though the store is well.**
- Input: Client A sends records 2 to 101 of `f0` to `f999`, and reads its 100,000 `waiting` replies.
  From then on it reads about 300 lines a second. Client B sends record 1 of those families. It then
  sends 800,000 records of `f1000` to `f1999`, in order, as fast as they're taken.
- Right answer: A gets all 100,000 answers. README.md says that a waiting record's "answer will
  follow", and NOTES.md drops a client only if it reads nothing for a minute.
- What it did: After 62 to 68 seconds and about 20,000 answers, A got
  `{"status":"closing","reason":"store_down"}`, in four runs of four. The log said "the store failed:
  saved rows weren't read in time". Sending A's records again fetched every answer.
- A client that read 1,000 lines a second was also cut off, after 65,800, while all of B's records
  were priced. It didn't happen with B at 5,000 a second or fewer, or when A finished in a minute.

**2. Records take minutes instead of seconds when families are spread over many connections.**
- Input: Records 1 to 500, or 1 to 1,000, of `f0` to `f999`, each dealt to a connection at random.
  All the connections send at once, and read their replies as they come. No limit is reached.
- Right answer: About the time that the same records take on fewer connections. The pricing is the
  same, and SPEC.md asks for thousands of records at once.
- What it did: Every record was priced, in the times below, and the server kept one core busy
  throughout.

| Records | 50 connections | 1,000 connections |
|-|-|-|
| 1,000,000, shuffled | 34 s | 260 s |
| 500,000, shuffled | 16 s | 112 s |
| 500,000, dealt in the order of their numbers | 23 s | 88 s |
| 500,000, shuffled, but each family on its own connection | not tried | 6 s |

### For the owner to decide
The notes allow each of these, but each could hurt a user. All were tried, with the example plan and
smith's `rollover_from` at 2027-01.
1. **Changing a family's minutes changes what a past month rolls over.** Smith uses all 2 of
   January's minutes, and its invoice shows none left. Raised to 100 minutes, it has 198 for
   February. The other way round, January's invoice shows 90 of 100 left, and after a cut to 2 none
   of them rolls over. The ticket says that each month has the loaded plan's minutes.
2. **Rollover can cost a family more** (the open question in NOTES.md). Record 1 is 120 seconds on
   1 February, and record 2 is 120 seconds on 29 January. They cost 0.2000 with rollover, which
   leaves February's own minutes unused, and nothing without it.
3. **A mistyped month is invoiced for good.** Asking for 2028-01 in place of 2027-01 took January's
   and February's calls. January's invoice was then empty, and January 2028 can't have its own.
4. **A line that leaves the plan can stop its family's billing.** Its last record is refused as
   `unknown_line`, and the other lines' later records wait, uninvoiced, until that gap is filled.
   If the whole family leaves, its waiting records aren't billed until it's put back.
5. **A record can't be taken back.** One with a far too high number waits for good. If a gap was
   filled with a call of 0 seconds, the real record is a `conflict` when it turns up.

### What else was tried
- A separate model matched every field of about 110,000 answers, and of invoices and drafts among
  them, through repeats, gaps, four clients, kills and new plans, in 14 zones and years from 1970 to
  9998. Havana in 2027 was left out, since the program's zone data is newer and differs there.
- Odd times, numbers, JSON and months, the server's replies sent back to it, and mistyped plans.
- Kills under load, after which the invoices added up to the bills. Shutdowns with up to 3,000 busy
  clients, each of which heard about every record that it had been told was waiting.
- Each data file cut short, removed or with a bit flipped, and a second server through a link. The
  server refused to start, ended the connection, or gave the same answers. With its folder moved,
  removed or replaced in use, it went to `store_down`, though it priced one more record just after
  the move.
- A million waiting records, 30 MB sent ahead, a client that stops reading, 8,000 connections, an
  invoice of two million records (3.4 s), and one for over 922 trillion. All went as NOTES.md says.

`closing` with `busy`, and data from older builds, weren't tried.
