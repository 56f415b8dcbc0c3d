# Notes

## Open questions about the spec
- **Should a client ever be dropped for not reading?** We assume that it still should, after a
  minute. But TCP reports a client's reading only in steps, of up to about 360 KB, so one that reads
  less than that in a minute can look as if it read nothing. In a review, one that read 10 lines a
  second was served, and one that read 2 was dropped. Rule 12 can hold for the slowest readers only
  if a client that has stopped reading keeps its connection for good.

## Rules that must always hold
1. My family pays what it would if its records were priced one at a time, by their numbers, however
   they arrive.
2. Every second of my call is on the bill once, in the band that it was spoken in.
3. Nobody is charged twice. A record that's sent again gets its first answer and uses no more
   minutes, even after a crash or a change of prices.
4. I'm not charged while I have included minutes that cover the call, and we never get more minutes
   than the plan has.
5. My call is priced by the longest prefix that matches, and is rounded up by less than an increment.
6. A record waits only for a gap in its own family. It isn't lost while it waits, and a graceful
   shutdown lists it.
7. No record is on two invoices, and an invoice leaves out no answered record that it should cover,
   whoever asks at once, and through any crash.
8. What my invoices have asked me to pay, plus what's now carried forward, is exactly the sum of the
   charges that they cover.
9. An issued invoice never changes, and no request changes what any call costs.
10. A family that has never had `rollover_from` gets just the answers and invoices that it would if
    there were no such setting.
11. Minutes roll over only once: my call is paid for only by its own month's minutes and those of
    the month before.
12. While the server is running and its store is well, a client that keeps reading gets every reply
    that it's owed, however busy the others are.
13. Sending a waiting record again, however often, never costs me its answer or its place on my
    `still_waiting` list.

## Other rules
- A family is known only by its name. A renamed one is a new family, and a name that's used again is
  the old one.
- Numbers count each family's records, from 1.
- Included minutes are for a calendar month. A call's month is the one in which it began, however
  late its record comes.
- A second is used once, and rolled-over seconds go first, even if a late record is then charged. So
  if a February call has used January's last minutes, a January call with a higher number pays, even
  while February's own are unused.
- From a family's `rollover_from` on, what a month leaves unused can pay for the next month's calls,
  and then lapses. A call uses those seconds first. A month with no calls rolls over whole, and
  nothing waits for an invoice or for today's date.
- `included_seconds` counts both kinds. So does `allowance_left`, which is the seconds that another
  call in that month could use.
- Each month has the minutes that the loaded plan gives, less those that have been used. A second
  stays used, in the month that it came from, even if `rollover_from` is changed or removed.
- Minutes that were used before there was rollover count as their own month's.
- A `rollover_from` that isn't a real `YYYY-MM`, even `null`, stops the server from starting.
- A call that's split is rounded once, as a whole. The added seconds cost the rate of its last one.
- A record that no prefix matches takes its turn, and is unrated. One that's refused leaves a gap.
- If a family leaves the plan, its waiting records go on waiting, since the record that would fill
  their gap is refused. To bill them, put the family back.
- A waiting record can't be withdrawn. So one with a mistyped, far too high number waits for good,
  is listed at each shutdown, and takes up a place in the quotas.
- Included minutes are used in billed seconds, and pay for the start of a call.
- A call of 0 seconds is free. A fraction of a second in `start` is ignored in pricing.
- Peak hours and months go by the plan's time zone, whatever offset `start` is written with. The
  zones' rules are built in, so a change in the law needs a new build.
- Peak hours are one stretch within a day, the same on each listed day. An `until` of 00:00 is the
  end of the day.
- A record is priced by the plan that's loaded when its turn comes. Its family and line are checked
  when it arrives. If a family's minutes are cut to less than it has used of a month's, that month
  has none left, and takes none from another.
- An unrated answer is final. To price that call after its prefix is added, send it under a new
  number.
- A record is the same one if its six fields have the same values. Other fields are ignored. `start`
  is compared as an instant, with its fraction of a second and without its offset.
- Phone numbers are 1 to 32 digits, with no `+`. A family's name is 1 to 64 letters, digits, `-` or
  `_`. A destination's has at most 256 bytes. A call starts in the years 1970 to 9998.
- A family may have 10,000 records waiting, and the server a million. A record that fills a gap is
  never refused for that.
- Answers and invoices are kept for good.
- An invoice covers each answered record that no invoice has covered yet, and whose month is that
  one or earlier. It may be empty, and never waits for a gap. Months may be invoiced in any order,
  whatever today's date.
- A record's month is fixed when it's answered, priced or unrated, even if the time zone changes.
- An invoice asks for whole hundredths, and the rest goes to the family's next one to be issued.
- An invoice or a draft is drawn up in one step. Pricing pauses meanwhile, for about two seconds per
  million records that the family has uninvoiced. One whose ranges pass the store's 64 MiB for a
  change can't be issued, and nor can one for over 922 trillion. The connection then ends, and
  nothing of that change is saved.
- A draft saves nothing. Any request for a month that's been invoiced gets that invoice, whole.
- Lines and families that have left the plan are still invoiced, and such a family has no allowance
  left. A request is refused only if its family isn't in the plan, and has no saved record or invoice.
- A request takes effect after all that was sent before it on its connection, and before all that
  was sent after it. Requests get their replies in order, malformed ones included.
- Answers that were saved before there were invoices are all yet to be invoiced.
- A line may have 4,096 bytes, and has 30 seconds to arrive. One that doesn't begin with `{`, even
  an empty one, closes the connection.
- A connection is closed after ten silent minutes, unless it's owed an answer.
- A client may send 32 MB ahead of the replies that it has read. It's dropped if it reads nothing
  for a minute while replies are backed up.
- Connections get ten seconds to finish at a shutdown, and records and requests are taken for about
  the first three. Later ones aren't saved, answered or listed. The server then waits for its list
  to be read.
- After those three seconds, an answer that's owed more than once is sent once, and its repeats
  follow the client's other answers and its list, for as long as the shutdown lasts.
- A client that's slow to read its `still_waiting` list gets up to five seconds more of a shutdown.
- A shutdown doesn't wait longer for a stalled disk, and lists what's synced by then. The list may
  miss the effect of a last batch, which no client has heard about.
- A client's `still_waiting` list is true when it begins. Another client may fill a gap later in
  the same shutdown, and the operator's list then leaves that record out.
