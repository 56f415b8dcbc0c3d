# Phone call pricing
A TCP server that prices phone call records. Clients send records without waiting for replies. Each
family's are priced in the order of their numbers, since its lines share included minutes, and other
families' records overtake any that wait on a gap. Every answer is on disk before it's sent. It
also issues each family's monthly invoice.

    stet build
    tmp/main --listen 127.0.0.1:7000 --plan plan.json --data data

That first start makes an empty store. **Start it with `DATA_THERE=1` from then on:**

    DATA_THERE=1 tmp/main --listen 127.0.0.1:7000 --plan plan.json --data data

It then refuses a `--data` that has no store, and exits with 2. Without that, a mistyped `--data`
starts another empty store, and families' invoices come to nothing.

Now send it two records, the wrong way round:

    exec 3<> /dev/tcp/127.0.0.1/7000    # in bash
    echo '{"family":"smith","number":2,"line":"447700900002","dialed":"442079460000","start":"2027-01-08T17:59:00Z","seconds":95}' >&3
    head -n 1 <&3
    echo '{"family":"smith","number":1,"line":"447700900001","dialed":"447700900123","start":"2027-01-08T12:00:00Z","seconds":90}' >&3
    head -n 2 <&3

The first reply says that record 2 is waiting. Then come the answers to 1 and 2. This is the last,
with line breaks added:

    {"status":"priced","family":"smith","number":2,"month":"2027-01","prefix":"44","destination":"UK landline",
     "billed_seconds":96,"included_seconds":30,"allowance_left":0,"charge":0.0480,"items":[
      {"offset":0,"band":"peak","seconds":60,"rounding_seconds":0,"included_seconds":30,"rate":0.0600,"charge":0.0300},
      {"offset":60,"band":"off_peak","seconds":35,"rounding_seconds":1,"included_seconds":0,"rate":0.0300,"charge":0.0180}]}

SIGTERM or Ctrl-C stops the server, which then prints a count of the records that are still waiting,
and a `still_waiting` line for each. They go on waiting after a restart. It takes records and
requests for about three more seconds first, and a client has to send again any that got no reply.

There's no sign-in and no TLS, so listen only where the records department alone can connect.

## The plan
[plan.json](plan.json) is an example, and the file is read once, at startup. It has the time zone,
the peak hours, the destinations and the families. Rates are for a minute, with up to four places.
Increments are in seconds, so with `first` 30 and `next` 6, a call of 31 seconds is billed as 36.
Only a destination that `is_included` uses included minutes.

**Don't rename a family, or give an old name to a new customer.** A family is known only by its
name. A renamed one is a new family, which starts from record 1 with new minutes, and a call that's
sent under both names is billed to both. Whoever is given an old name takes over its numbering, the
minutes that it has used, and whatever it has yet to be invoiced for.

A family may have `rollover_from`, the first month whose unused minutes roll over:

    {"name":"smith","included_minutes":2,"rollover_from":"2027-01","lines":["447700900001","447700900002"]}

What that month or a later one leaves unused can pay for calls in the next month, and then lapses.
A call uses those seconds first, and then its own month's. A month with no calls rolls over whole,
and nothing waits for an invoice or for today's date. In replies, `included_seconds` and
`allowance_left` count both kinds. A second is used only once, so a late record gets just what the
next month's calls have left of its month's minutes.

The setting has to be a real `YYYY-MM`, and not `null`, or the server doesn't start. It may be added,
changed or removed at a restart, which changes no answer or invoice that's been saved. Data from
before there was rollover opens as it is, and its minutes count as their own month's. Once a call
has used rolled-over seconds, an older build refuses the data.

## The protocol
Each line is one JSON object. A client sends records with the six fields above. `number` counts each
family's records from 1, `start` is an RFC 3339 time, and `seconds` is at most a week.

Replies don't come in the order that was sent, so match them by `family` and `number`. Each record
gets one final reply for each time that it's sent, unless the connection ends first. Sending a
record again is always safe, however often, and is the way to fetch an answer that was missed. A
client may take as long as it needs over its replies, so long as it reads about 360 KB a minute
while they're backed up.

| `status` | Final | Meaning |
|-|-|-|
| `priced` | yes | The bill, with an item for each stretch of the call in one band. `offset` is where that begins in the call, and `allowance_left` is the seconds that another call in that month could use. |
| `unrated` | yes | No prefix matches. The record has taken its turn. |
| `refused` | yes | It wasn't saved. `reason` is `conflict` (a different record has that number), `unknown_family`, `unknown_line` or `too_many_waiting`. |
| `malformed` | yes | The connection's line number `input_line` isn't a valid record or request, and `error` says why. |
| `waiting` | no | It's saved, and waits for the record numbered `missing`. Its answer will follow. |
| `still_waiting` | no | The same, but the server is stopping, or the client has closed its sending side. |
| `closing` | | The connection ends. `reason` is `shutdown`, `idle`, `busy`, `store_down`, `not_json`, `line_too_long` or `unfinished_line`. |

If a record is lost for good, fill its gap with a call of 0 seconds.

## Invoices
A line that has `ask`, and isn't a valid record, is a request:

    {"ask":"invoice","family":"smith","month":"2027-01"}

That issues the family's invoice for the month. It covers each answered record that no invoice has
covered yet, and whose month is that one or earlier, so a late record goes on the next one. It's on
disk before it's sent, and asking again gets the same reply. After the two records above, that's:

    {"status":"invoice","family":"smith","month":"2027-01","priced":[[1,2]],"unrated":[],"late_calls":0,"lines":[
      {"line":"447700900001","calls":1,"billed_seconds":90,"included_seconds":90,"charge":0.0000},
      {"line":"447700900002","calls":1,"billed_seconds":96,"included_seconds":30,"charge":0.0480}],
     "charge":0.0480,"brought_forward":0.0000,"due":0.0400,"carried_forward":0.0080,"allowance_left":0,"waiting":0,"next_number":3}

| Field | Meaning |
|-|-|
| `priced`, `unrated` | The numbers that it covers, as the fewest ascending ranges. |
| `late_calls` | How many of the priced ones belong to earlier months. |
| `lines` | The totals for each line that has a priced record here, sorted as text. |
| `charge` | The total. |
| `brought_forward` | What the family's most recently issued invoice carried forward, or 0. |
| `due`, `carried_forward` | Those two added and rounded down to 0.01, and the remainder. |
| `allowance_left` | The seconds that another call in that month could use, under the loaded plan. |
| `waiting`, `next_number` | How many of the family's records are waiting, and whose turn is next. |

`"ask":"draft"` saves nothing, and shows what `invoice` would give now, with the status `draft`. For
a month that's been invoiced, it gets that invoice. A family that isn't in the plan, and has no saved
record or invoice, is `refused` with its `family`, the `month` and the reason `unknown_family`.

Requests share a connection with records, and take effect in the order that all were sent. Each gets
one reply, in order among the connection's requests. A request's time grows with what its family has
yet to be invoiced for, and not with what's been invoiced.

Data from before there were invoices opens as it is, with all of its answers yet to be invoiced. Once
one is issued, an older build refuses it.

## What's proved
Each new answer or invoice goes by the plan that's loaded at the time, even for past months. So
changing a family's minutes also changes what last month has left to roll over.

**The plan**
- A plan that loads has just the time zone, peak hours, destinations and families that were read
  from its file. A number's destination is the one there with the longest prefix that matches.

**One call's bill**
- A call is billed for whole increments, and for none that it didn't reach into.
- The items cover every second of the call once, each in the band that the plan's local clock gave
  that second, also when the clocks change. A call is split only where the band changes.
- The items add up to the bill's totals. Each one's paid seconds cost its band's rate, rounded down
  to 0.0001.
- If the destination `is_included`, the minutes pay for as much of the call as they can, from its
  start, and a call that they cover is free. Any other call uses none.

**Each batch of records that a connection saves**
- A call is priced for its destination, with the minutes that its family's lower-numbered records
  left. Its month is the one in which it began, by the plan's clock. It's unrated only if no prefix
  matches.
- Under one plan, a family's answers depend only on which of its records were accepted. Their order,
  their repeats and other families' records make no difference.
- The minutes that a family has used are the ones on its bills. No call takes more of a month's
  minutes than are left.
- A record that's accepted is saved, and is never lost or replaced. It has its answer as soon as
  its family's earlier records are all there, and until then it waits. None waits beyond a quota.
- A record is refused only for a reason that's true, and never if the same one was saved before.
  One that's sent again, or refused, changes nothing. For `too_many_waiting`, it's proved that a
  quota was full, but not how large the quotas are.
- No answer ever changes, and a family with no record in the batch isn't touched.

**Rollover**
- A call first uses what the month before left, if that month rolls over, and then its own month's
  minutes. It uses no other month's. A bill's `allowance_left` is what's then left of both.
- Minutes don't pile up. Under one plan, the calls in any run of months get no more than those
  months' minutes and one more month's.
- A family that has never had `rollover_from` has just each month's own minutes, less those on that
  month's bills, in its answers and its invoices.

**Invoices**
- An invoice or a draft covers just the family's answered records that are on no invoice, and whose
  month is that one or earlier. Each of its fields is as the table above says. No record is on two
  invoices.
- What a family's invoices have asked for, plus what's now carried forward, is exactly the sum of
  the charges on the bills that they cover. Less than 0.01 is carried forward.
- An issued invoice never changes, and any later request for its month gets it. One is issued only
  when it's asked for, and is saved in the same change. A draft or a refusal changes nothing.
- No request changes a record, an answer, a turn or the minutes that were used.
- A request is refused just when its family isn't in the plan, and has no record or invoice.

**Who is told what**
- When a connection collects answers to send, it gets every one that's ready, up to the number that
  it asked for, and each family's in order. Each comes with the number of times that it's owed. The
  rest stay owed, and each is on its `still_waiting` list once. Sending them is only tested.
- Its check for ready answers never misses one that was ready when the server last looked at the
  store. That it looks again after each change is only tested.
- Nothing that one connection sends or collects, and not its end, changes what another is owed.
- The list that a shutdown takes from the store has every waiting record once, and no other.

### Where the proofs stop
They don't rule out a panic, which saves nothing of its change, and they say nothing about speed.
They trust the time zones' rules, the store's tables, and the store's report of which families have
new answers. Those about batches and invoices assume that the saved data is consistent. That's
proved of a new store and after every change, but it isn't checked of the files at startup.

Six rules are also checked on every change, and nothing is saved if one is broken: an answer never
changes, it's made only in its turn, a waiting record stays until it's answered, an invoice never
changes, the minutes used equal those on the bills, and what's charged but isn't asked for is
carried forward. It's proved that the first four checks never fail. The last two rules are proved as
they're stated above, but not in the form that's checked.

### What's only tested
- Reading JSON (the plan's, a record's or a request's) and writing replies. That a good plan loads,
  and that one which lists a prefix, a family or a line twice doesn't, nor one with a bad
  `rollover_from`.
- That a connection submits the records that it read, counts an answer as owed for each one that's
  accepted, wakes when one is ready, and sends what it collects.
- That a slow reader gets all its replies while others are busy (slow/slow_reader.py). The compiler
  lets only src/latest.stet get a version of the store, and that lends none to code that can wait
  for a client.
- That repeats take no memory, and cost a client neither its answers nor its list, even in a
  shutdown (test/repeats.py, and slow/resending.py with millions).
- That many connections take little more work than one (test/connections.py).
- That a shutdown prints its list.
- That requests take effect in their place among the records, and that each gets, in order, the
  invoice, draft or refusal that was worked out for it.
- That other clients are priced during a run of 100,000 requests, and that history doesn't slow one.
- That a shutdown takes what was sent before it, and accounts for it to clients that go on sending.
- That 100,000 waiting records don't slow the others down, and that the largest bills can be saved.
- That a client hears only of what's on disk, and that it survives a crash or a failing disk.
- The limits on a line, the time limits for a line and a silent client, and the quota of 10,000.

A plain model, which prices one second at a time, is compared with every field of the answers and
invoices, on generated plans in four time zones, with and without rollover. It's also compared with
all that three clients and the operator hear, through repeats, conflicts, hang-ups, power failures
and changes of plan.

Nothing tests the quota of a million at its real size, the 32 MB that a client may send ahead,
dropping a client that reads nothing for a minute, or `closing` because the server is `busy`. Opening
data from a build without invoices, or without rollover, was tried only by hand.

The scripts in slow/ take minutes, so `stet test` leaves them out. Run each by hand, after
`stet build`.

On four cores that it shared with its clients, the server priced 500,000 shuffled records in 11
seconds from one connection, 15 from 50 and 21 from 1,000 (slow/many_connections.py times the last
two). It issued 100,000 invoices of one call each in 3 seconds (test/invoices.py). Timed by hand
against the build before rollover, one client's records took up to a tenth longer, or a fifth for
families whose minutes roll over.
