# Notes

## Open questions about the spec
- **Does a stopped feed end the whole merge?** The spec says only that the feed is stopped. Here the
  other feeds carry on, and the merge ends with `incomplete` in place of `done`. After the stop,
  `newest` may send a stale record, and `combine` a short sum, for a key that the stopped feed had.
- **Should one combined record that's too large end the whole merge?** Here it does, even if every
  duplicate was within `max_record_bytes`, and even if a later one would have made it fit again.
  It could be left out instead, with a line that names it, and the merge end with `incomplete`.
- **What makes a record the newest?** The spec doesn't say. Here the caller may name a version
  field. Without one, or between equal versions, the record that's later in the merged order is
  newer: the higher feed number, and then the later record of that feed.
- **Do the feeds have connections of their own?** The spec has one caller, who declares the feeds
  and gets the result. So here one connection carries one merge and all of its feeds.

## Rules that must always hold
1. My output is in the order that I declared, with ties settled by feed number, however the feeds'
   records are interleaved on the way in.
2. No record that was accepted is lost or sent twice, except as my policy for duplicates says.
3. A feed that steps backward is stopped, I'm told which record did it, and neither that record nor
   a later one of that feed is in my output.
4. Whenever the merge is waiting on a feed, that feed has permission to send.
5. I'm asked only for a feed that the merge is waiting on, and the server never holds more of a
   feed than one allowance.
6. Records with equal keys are kept, reduced to the newest or combined, just as I declared.
7. I'm never told `done` when a part of my data is missing.
8. If I send only what I'm asked for, and am never silent for a minute, a running merge isn't
   dropped for being slow, whether or not I'm reading.

## Other rules
- A record is a `bad_record` if an object in its first 100 levels repeats a name, if it begins with
  a byte-order mark, or if it has half of a surrogate pair anywhere.
- A CR between a record's tokens is passed on, so a caller has to split the output at LF alone.
- A number in quotes isn't a number, and a number isn't text. Either is a `bad_value` in a key or a
  version of the other ordering.
- Numbers are equal by value, so `1`, `1.0` and `1e0` are duplicates. So are two missing values.
- A number that's compared may have an exponent of up to 999,999,999 either way. One that's summed
  may have up to 400 digits on each side of its point, once it's written out in full.
- A version may have up to 254 bytes of text, or 250 significant digits.
- In a combined record, a sum is written with no exponent, and no zeros at the end of its fraction,
  even if only one duplicate had a value for it.
- `min` and `max` put every number before any text.
- A combined record has its fields in the order in which they first appeared. Nested objects and
  lists are taken whole. A field that's null wherever it appears stays null.
- A combined record has to fit `max_record_bytes` after each duplicate is added, or the merge ends.
- Under `newest` and `combine`, a key's record is sent only once the merge has reached another key,
  or its end.
- A declaration may have up to 64 KiB. It's refused if it has an unknown field, or names a field
  twice in the key.
- A last line that lacks its LF is ignored.
- While the caller isn't reading, the server takes in about 80 MiB of its lines, counting only the
  start of an oversized one. After that it counts as silent until it reads.
- A caller that's dropped or shut down while the output is backed up gets a reset, and no `error`.
- A shutdown doesn't wait for a merge to finish, and a merge can't be resumed.
- After its last line, the server discards what a slow caller is still sending, so that the caller
  gets to read that line. That lasts until the caller closes, or is quiet while a new one needs its
  place.
