# Phone call pricing
This TCP server prices a telecom's phone call records, and issues each family's monthly invoice.
Clients send records without waiting for replies. A family's lines share its included minutes, so
its records are priced in the order of their numbers. A record that comes early waits for the gap
before it to be filled, while other families' records overtake it. Every answer is on disk before
it's sent.

## Running it
Build the server, and start it with the example plan. It keeps its store in the folder `data`.

    stet build
    tmp/main --listen 127.0.0.1:7000 --plan plan.json --data data

Then, in bash in another terminal, send it two records the wrong way round:

    exec 3<> /dev/tcp/127.0.0.1/7000
    echo '{"family":"smith","number":2,"line":"447700900002","dialed":"442079460000","start":"2027-01-08T17:59:00Z","seconds":95}' >&3
    head -n 1 <&3
    echo '{"family":"smith","number":1,"line":"447700900001","dialed":"447700900123","start":"2027-01-08T12:00:00Z","seconds":90}' >&3
    head -n 2 <&3

The first reply says that record 2 is waiting. Then come the answers to 1 and 2. This is the last,
with line breaks added:

    {"status":"priced","family":"smith","number":2,"month":"2027-01","prefix":"44","destination":"UK landline",
     "billed_seconds":96,"included_seconds":30,"allowance_left":0,"charge":0.0480,"items":[
      {"offset":0,"band":"peak","seconds":60,"rounding_seconds":0,"included_seconds":30,"rate":0.0600,"charge":0.0300},
      {"offset":60,"band":"off_peak","seconds":35,"rounding_seconds":1,"included_seconds":0,"rate":0.0300,"charge":0.0180}]}

SIGTERM or Ctrl-C stops the server, which then prints a count of the records that are still waiting,
and a `still_waiting` line for each. They go on waiting after a restart. It takes records and
requests for about three more seconds first, and a client has to send again any that got no reply.

The first start made an empty store. **Start it with `DATA_THERE=1` from then on:**

    DATA_THERE=1 tmp/main --listen 127.0.0.1:7000 --plan plan.json --data data

It then refuses a `--data` that has no store. Without that, a mistyped `--data` starts another empty
store, and families' invoices come to nothing.

There's no sign-in and no TLS, so listen only where the records department alone can connect.

| Exit code | Meaning |
|-|-|
| 0 | It stopped gracefully. |
| 1 | It failed for a reason that isn't listed here, such as a port that's in use. |
| 2 | A flag or the plan is invalid, `DATA_THERE=1` found no store, or this build can't open the data. |
| 3 | Another server is using the data. |
| 4 | The data is damaged. |
| 101, 102 | It crashed because of a bug (101), or ran out of memory (102). |
| 143 | A shutdown interrupted a write to the disk. |

## The plan
[plan.json](plan.json) is an example, and the file is read once, at startup. It has the time zone,
the peak hours, the destinations and the families. Rates are for a minute, with up to four places.
Increments are in seconds, so with `first` 30 and `next` 6, a call of 31 seconds is billed as 36.
Only a destination that `is_included` uses included minutes. No prefix, family or line may be listed
twice.

**Changing a family's minutes reaches past months too.** Each new answer or invoice goes by the plan
that's loaded at the time, so every month has the new minutes, less those that it has used. That
changes what a late record gets, and what last month has left to roll over. Saved answers and
invoices stay as they are.

**Don't rename a family, or give an old name to a new customer.** A family is known only by its
name. A renamed one is a new family, which starts from record 1 with new minutes, and a call that's
sent under both names is billed to both. Whoever is given an old name takes over its numbering, the
minutes that it has used, and whatever it has yet to be invoiced for.

A family may have `rollover_from`, the first month whose unused minutes roll over:

    {"name":"smith","included_minutes":2,"rollover_from":"2027-01","lines":["447700900001","447700900002"]}

What that month or a later one leaves unused can pay for calls in the next month, and then lapses.
A call uses those seconds first, and then its own month's. A month with no calls rolls over whole,
and nothing waits for an invoice or for today's date. In replies, `included_seconds` and
`allowance_left` count both kinds. A second is used only once, so a late record gets just what the
next month's calls have left of its month's minutes.

The setting has to be a real `YYYY-MM`, and not `null`, or the server doesn't start. It may be added,
changed or removed at a restart, which changes no answer or invoice that's been saved. Data from
before there was rollover opens as it is, and its minutes count as their own month's. Once a call
has used rolled-over seconds, an older build refuses the data.

## The protocol
Each line is one JSON object. A client sends records with the six fields above. `number` counts each
family's records from 1, `start` is an RFC 3339 time, and `seconds` is at most a week.

Replies don't come in the order that was sent, so match them by `family` and `number`. Each record
gets one final reply for each time that it's sent, unless the connection ends first. Sending a
record again is always safe, however often, and is the way to fetch an answer that was missed. A
client may take as long as it needs over its replies, so long as it reads about 360 KB a minute
while they're backed up.

| `status` | Final | Meaning |
|-|-|-|
| `priced` | yes | The bill, with an item for each stretch of the call in one band. `offset` is where that begins in the call, and `allowance_left` is the seconds that another call in that month could use. |
| `unrated` | yes | No prefix matches. The record has taken its turn. |
| `refused` | yes | It wasn't saved. `reason` is `conflict` (a different record has that number), `unknown_family`, `unknown_line` or `too_many_waiting`. |
| `malformed` | yes | The connection's line number `input_line` isn't a valid record or request, and `error` says why. |
| `waiting` | no | It's saved, and waits for the record numbered `missing`. Its answer will follow. |
| `still_waiting` | no | The same, but the server is stopping, or the client has closed its sending side. |
| `closing` | | The connection ends. `reason` is `shutdown`, `idle`, `busy`, `store_down`, `not_json`, `line_too_long` or `unfinished_line`. |

If a record is lost for good, fill its gap with a call of 0 seconds.

## Invoices
A line that has `ask`, and isn't a valid record, is a request. On the connection above, send:

    echo '{"ask":"invoice","family":"smith","month":"2027-01"}' >&3
    head -n 1 <&3

That issues the family's invoice for the month. It covers each answered record that no invoice has
covered yet, and whose month is that one or earlier, so a late record goes on the next one. It's on
disk before it's sent, and asking again gets the same reply. After the two records above, that's:

    {"status":"invoice","family":"smith","month":"2027-01","priced":[[1,2]],"unrated":[],"late_calls":0,"lines":[
      {"line":"447700900001","calls":1,"billed_seconds":90,"included_seconds":90,"charge":0.0000},
      {"line":"447700900002","calls":1,"billed_seconds":96,"included_seconds":30,"charge":0.0480}],
     "charge":0.0480,"brought_forward":0.0000,"due":0.0400,"carried_forward":0.0080,"allowance_left":0,"waiting":0,"next_number":3}

| Field | Meaning |
|-|-|
| `priced`, `unrated` | The numbers that it covers, as the fewest ascending ranges. |
| `late_calls` | How many of the priced ones belong to earlier months. |
| `lines` | The totals for each line that has a priced record here, sorted as text. |
| `charge` | The total. |
| `brought_forward` | What the family's most recently issued invoice carried forward, or 0. |
| `due`, `carried_forward` | Those two added and rounded down to 0.01, and the remainder. |
| `allowance_left` | The seconds that another call in that month could use, under the loaded plan. |
| `waiting`, `next_number` | How many of the family's records are waiting, and whose turn is next. |

`"ask":"draft"` saves nothing, and shows what `invoice` would give now, with the status `draft`. For
a month that's been invoiced, it gets that invoice. A family that isn't in the plan, and has no saved
record or invoice, is `refused` with its `family`, the `month` and the reason `unknown_family`.

Requests share a connection with records, and take effect in the order that all were sent. Each gets
one reply, in order among the connection's requests. A request's time grows with what its family has
yet to be invoiced for, and not with what's been invoiced.

Data from before there were invoices opens as it is, with all of its answers yet to be invoiced. Once
one is issued, an older build refuses it.

## What's proved
- **Bills.** A call is priced by the plan's longest matching prefix, and billed for whole increments
  that it reached into. Its items cover each second once, in the band that the local clock gave it,
  and add up to its totals. Included minutes pay for as much of an `is_included` call as they can.
- **Order.** Under one plan, a family's answers are those of pricing its accepted records in
  sequence, whatever their order, their repeats and other families' records. No answer ever changes.
- **Records.** One that's accepted is never lost or replaced, and has its answer as soon as its
  family's earlier ones are there. One is refused only for a true reason. A repeat or a refusal
  changes nothing.
- **Minutes.** Those that a family has used are the ones on its bills, and no call takes more than
  are left. A call uses what rolls over from the month before, then its own month's, and no others.
- **Invoices.** Each field is as the table above says, no record is on two invoices, and an issued
  one never changes. What they've asked for, plus what's carried forward, is exactly the charges that
  they cover. No request changes what a call costs, and a draft changes nothing.
- **Answers that are owed.** A connection collects those that are ready, up to the number that it
  asks for, in each family's order and as often as they're owed. The rest stay owed, whatever other
  clients do. A look for ready answers misses none in the state that it's given, and one follows each
  saved change before that change's replies are sent.
- **Shutdowns.** The list that a shutdown takes from the store has every waiting record once.

The proofs don't rule out a panic, which saves nothing of its change. They trust the time zones'
rules, the store's tables and its report of what changed. They assume that the saved data is
consistent, which is proved of a new store and after every change, but isn't checked at startup.
The main rules on answers, minutes and invoices are also checked as each change is saved.

## What's only tested
- Tests check the reading of JSON and the writing of replies, the limits on a line and on time, and
  the quota of 10,000 waiting records.
- They check that a connection submits what it read, is woken for its answers, and sends its replies
  in the right order, even if its client reads slowly or another has stopped reading.
- They check that a client hears only of what's on disk, through crashes and a failing disk, and that
  a shutdown accounts for what it took, to each client and to the operator.
- They check that repeats take no memory, and that backlogs, long runs of requests and many
  connections don't hold other work up.
- A plain model, which prices one second at a time, is compared with every field of the answers and
  invoices, on generated plans and through hang-ups, power failures and changes of plan.

Nothing tests the quota of a million at its real size, the 32 MB that a client may send ahead,
`closing` with `busy`, or the exit codes other than 0, 2 and 3. Opening an older build's data was
tried only by hand.

`stet prove` checks the proofs, and `stet test --scripts` runs the tests. The scripts in slow/ take
minutes, so run those by hand, after `stet build`.

## Speed
On four cores that it shared with its clients, the server priced 500,000 shuffled records in 11
seconds from one connection, 15 from 50 and 21 from 1,000. It issued 100,000 invoices of one call
each in 3 seconds.
