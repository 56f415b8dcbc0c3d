# Notes

## Rules that must always hold
1. My family pays what it would if its records were priced one at a time, by their numbers, however
   they arrive.
2. Every second of my call is on the bill once, in the band that it was spoken in.
3. Nobody is charged twice. A record that's sent again gets its first answer and uses no more
   minutes, even after a crash or a change of prices.
4. I'm not charged while I have included minutes that cover the call, and we never get more minutes
   than the plan has.
5. My call is priced by the longest prefix that matches, and is rounded up by less than an increment.
6. A record waits only for a gap in its own family. It isn't lost while it waits, and a graceful
   shutdown lists it.
7. No record is on two invoices, and an invoice leaves out no answered record that it should cover,
   whoever asks at once, and through any crash.
8. What my invoices have asked me to pay, plus what's now carried forward, is exactly the sum of the
   charges that they cover.
9. An issued invoice never changes, and no request changes what any call costs.
10. My call is paid for only by its own month's minutes and, if they roll over, those of the month
    before. A family that has never had `rollover_from` has just each month's own.
11. Sending a waiting record again, however often, never costs me its answer or its place on my
    `still_waiting` list.
12. While the server is running and its store is well, a client that reads as fast as README.md asks
    gets every reply that it's owed, however busy the others are.

## Other rules
These are the ones that neither SPEC.md nor README.md gives.

### Records
- Phone numbers are 1 to 32 digits, with no `+`. A family's name is 1 to 64 letters, digits, `-` or
  `_`, and a destination's has at most 256 bytes. A call starts in the years 1970 to 9998.
- A record is the same one if its six fields have the same values. Other fields are ignored. `start`
  is compared as an instant, with its fraction of a second and without its offset.
- A record's family and line are checked when it first arrives, and it's priced by the plan that's
  loaded when its turn comes. One that's refused leaves a gap. So if a family leaves the plan, its
  waiting records go on waiting until it's put back.
- An unrated answer is final. To price that call after its prefix is added, send it under a new
  number.
- A family may have 10,000 records waiting, and the server a million. A record that fills a gap is
  never refused for that. A waiting record can't be withdrawn, so one with a mistyped, far too high
  number takes up a place for good, and is listed at each shutdown.
- Answers and invoices are kept for good.

### Prices and minutes
- Peak hours and months go by the plan's time zone, whatever offset `start` is written with. The
  zones' rules are built in, so a change in the law needs a new build.
- Peak hours are one stretch within a day, the same on each listed day. An `until` of 00:00 is the
  end of the day.
- A call of 0 seconds is free. A fraction of a second in `start` is ignored in pricing.
- A call that's split is rounded once, as a whole. The added seconds cost the rate of its last one.
  Each item's charge is rounded down to 0.0001.
- A call's month is the calendar month in which it began, however late its record comes. That's
  fixed when it's answered, priced or unrated, even if the time zone changes.
- Included minutes are used in billed seconds, and pay for the start of a call.
- A second stays used, in the month that it came from, whatever the plan says later. If a family's
  minutes are cut to less than it has used of a month's, that month has none left, and takes none
  from another. And if a February call has used January's last minutes, a January call with a higher
  number pays, even while February's own are unused.

### Invoices
- An invoice may be empty, and never waits for a gap. Months may be invoiced in any order, whatever
  today's date.
- Lines and families that have left the plan are still invoiced, and such a family has no allowance
  left.
- An invoice or a draft is drawn up in one step. Pricing pauses meanwhile, for about two seconds per
  million records that the family has uninvoiced. One whose ranges pass the store's 64 MiB for a
  change can't be issued, and nor can one for over 922 trillion. The connection then ends, and
  nothing of that change is saved.
- A malformed request gets its reply in order among the connection's other requests.

### Connections
- A line may have 4,096 bytes, and has 30 seconds to arrive. It has to begin with `{`, after any
  spaces or tabs. One that doesn't, even an empty one, closes the connection.
- A connection is closed after ten silent minutes, unless it's owed an answer.
- A client may send 32 MB ahead of the replies that it has read. If it's seen to read nothing for a
  minute while its replies are backed up, it's dropped with no `closing`. TCP reports reading only
  in steps, so that can happen to one that reads more slowly than README.md asks.

### Shutdowns
- Connections get ten seconds to finish, and up to five more if a client is slow to read its
  `still_waiting` list. Once records and requests are no longer taken, later ones aren't saved,
  answered or listed, and each answer that's owed is sent just once at first. Its repeats follow the
  client's other answers and its list, for as long as the shutdown lasts.
- A client's list is true when it begins. Another client may then fill a gap, and the operator's
  list leaves that record out. The server waits for the operator's list to be read, but no longer
  for a stalled disk. So that list has what's synced by then, and may miss the effect of a last
  batch, which no client has heard about.
