# Phone call pricing
A TCP server that prices phone call records. Clients send records without waiting for replies. Each
family's are priced in the order of their numbers, since its lines share included minutes, and other
families' records overtake any that wait on a gap. Every answer is on disk before it's sent.

    stet build
    tmp/main --listen 127.0.0.1:7000 --plan plan.json --data data

Then send it two records, the wrong way round:

    exec 3<> /dev/tcp/127.0.0.1/7000    # in bash
    echo '{"family":"smith","number":2,"line":"447700900002","dialed":"442079460000","start":"2027-01-08T17:59:00Z","seconds":95}' >&3
    head -n 1 <&3
    echo '{"family":"smith","number":1,"line":"447700900001","dialed":"447700900123","start":"2027-01-08T12:00:00Z","seconds":90}' >&3
    head -n 2 <&3

The first reply says that record 2 is waiting. Then come the answers to 1 and 2. This is the last,
with line breaks added:

    {"status":"priced","family":"smith","number":2,"month":"2027-01","prefix":"44","destination":"UK landline",
     "billed_seconds":96,"included_seconds":30,"allowance_left":0,"charge":0.0480,"items":[
      {"offset":0,"band":"peak","seconds":60,"rounding_seconds":0,"included_seconds":30,"rate":0.0600,"charge":0.0300},
      {"offset":60,"band":"off_peak","seconds":35,"rounding_seconds":1,"included_seconds":0,"rate":0.0300,"charge":0.0180}]}

SIGTERM or Ctrl-C stops the server, which then prints a count of the records that are still waiting,
and a `still_waiting` line for each. They go on waiting after a restart.

There's no sign-in and no TLS, so listen only where the records department alone can connect.

## The plan
[plan.json](plan.json) is an example, and the file is read once, at startup. It has the time zone,
the peak hours, the destinations and the families. Rates are for a minute, with up to four places.
Increments are in seconds, so with `first` 30 and `next` 6, a call of 31 seconds is billed as 36.
Only a destination that `is_included` uses included minutes.

## The protocol
Each line is one JSON object. A client sends records with the six fields above. `number` counts each
family's records from 1, `start` is an RFC 3339 time, and `seconds` is at most a week.

Replies don't come in the order that was sent, so match them by `family` and `number`. Each record
gets one final reply for each time that it's sent, unless the connection ends first. Sending a
record again is always safe, and is the way to fetch an answer that was missed.

| `status` | Final | Meaning |
|-|-|-|
| `priced` | yes | The bill, with an item for each stretch of the call in one band. `offset` is where that begins in the call, and `allowance_left` is in seconds. |
| `unrated` | yes | No prefix matches. The record has taken its turn. |
| `refused` | yes | It wasn't saved. `reason` is `conflict` (a different record has that number), `unknown_family`, `unknown_line` or `too_many_waiting`. |
| `malformed` | yes | The connection's line number `input_line` isn't a valid record, and `error` says why. |
| `waiting` | no | It's saved, and waits for the record numbered `missing`. Its answer will follow. |
| `still_waiting` | no | The same, but the server is stopping, or the client has closed its sending side. |
| `closing` | | The connection ends. `reason` is `shutdown`, `idle`, `busy`, `store_down`, `not_json`, `line_too_long` or `unfinished_line`. |

If a record is lost for good, fill its gap with a call of 0 seconds.

## What's proved
- Looking up a number finds the longest prefix in the tariff that matches it.
- A call is billed for whole increments, and for none that it didn't reach into.
- A bill's items cover every second of the call once, and add up to its totals. Each item's paid
  seconds cost its band's rate, rounded down to 0.0001.
- Included minutes pay for all of a call that they can, and a call that they cover is free. Pricing
  a record never takes its family past the month's minutes.
- A record is priced only when its number is its family's next. A new record with that number, from
  one of the family's lines, is answered at once, and the family is left waiting only on a gap.
- A record that's sent again, or refused, changes nothing. No record changes an earlier answer, or
  another family's turn, waiting records or minutes.

These take the store's tables on trust. Four rules are checked on every change, and nothing is saved
if one is broken: an answer never changes, it's made only in its turn, a waiting record stays until
it's answered, and the minutes used equal those on the bills.

The rest is only tested. That includes:
- That the charges as a whole equal those of pricing in sequence. They're compared with a plain
  model, under shuffled and repeated records.
- That each bill is made with the destination that was found for its record.
- Which band and month a second falls in, also when the clocks change, and reading the plan.
- The protocol, delivering answers, the shutdown's list, and surviving crashes and a failing disk.

On four cores that it shared with its clients, the server priced 300,000 shuffled records from 50
connections in 22 seconds (test/load.py).
