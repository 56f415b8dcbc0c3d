# Notes

## Open questions about the spec
- **What do the numbers count?** We take them to count each family's records, from 1. With one
  count for everyone, nobody could tell whose record a gap was, so nothing could safely overtake it.
- **When do included minutes renew?** We take them to be for a calendar month, with nothing carried
  over. A call draws on the month in which it began, however late its record comes.
- **How do increments apply to a call that's split?** We round the whole call once, and bill the
  added seconds at the rate of its last second. Rounding each part would overcharge.
- **Does a record that can't be priced hold up its family?** We say no if no prefix matches: it
  takes its turn, and its answer is that it's unrated. A record that's refused leaves a gap.

## Rules that must always hold
1. My family pays what it would if its records were priced one at a time, by their numbers, however
   they arrive.
2. Every second of my call is on the bill once, in the band that it was spoken in.
3. Nobody is charged twice. A record that's sent again gets its first answer and uses no more
   minutes, even after a crash or a change of prices.
4. I'm not charged while I have included minutes that cover the call, and we never get more minutes
   than the plan has.
5. My call is priced by the longest prefix that matches, and is rounded up by less than an increment.
6. A record waits only for a gap in its own family. It isn't lost while it waits, and a graceful
   shutdown lists it.
