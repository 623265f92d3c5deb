# Notes

## Open questions about the spec
None.

## Rules that must always hold
1. My output is in the order that I declared, with ties settled by feed number, however the feeds'
   records are interleaved on the way in.
2. No record that was accepted is lost or sent twice, except that records with equal keys are reduced
   to the newest or combined, just as I declared.
3. A feed that steps backward is stopped, I'm told which record did it, and neither that record nor
   a later one of that feed is in my output.
4. Whenever the merge is waiting on a feed, that feed has permission to send. I'm asked for no other,
   and the server never holds more of a feed than one allowance.
5. I'm never told `done` when a part of my data is missing, or while a declared field is unseen. After
   a resume, it's up to me to send each feed from just where the checkpoint says.
6. If I send only what I'm asked for, and am never silent for a minute, a running merge isn't
   dropped for being slow, whether or not I'm reading.
7. With the same feeds and limits, the result up to any checkpoint, followed by the result of
   resuming from it, is exactly that of one unbroken merge, with the same last line. The same fields
   are unseen, unless the token is from before fields were watched.
8. Whatever I send after resuming, I'm sent no record that sorts at or before the checkpoint's key.
9. An `out_of_order` record sorts after every checkpoint that follows its stop. It also sorts after
   every earlier one that its merge sent or resumed from, or else its `stopped` line has
   `behind_checkpoint`.
10. Until the connection ends, the server's lines reach me whole, once each and in order, however
    slowly I read.
11. A blank record is never in the result, and one that's passed over doesn't change any record that
    is.
12. If I send every line of my export, the record number in a `stopped` line or an error is that
    record's line in the file, even after a resume.

## Other rules
- A checkpoint that's descended from a token from before fields were watched has seen them all, as
  that token has.
- A record is a `bad_record` if an object in its first 100 levels repeats a name, if it begins with
  a byte-order mark, or if it has half of a surrogate pair anywhere.
- A CR between a record's tokens is passed on, so a caller has to split the output at LF alone.
- Numbers are equal by value, so `1`, `1.0` and `1e0` are duplicates. So are two missing values.
- A number that's compared may have an exponent of up to 999,999,999 either way. One that's summed
  may have up to 400 digits on each side of its point, once it's written out in full.
- A version may have up to 254 bytes of text, or 250 significant digits.
- In a combined record, a sum is written with no exponent, and no zeros at the end of its fraction,
  even if only one duplicate had a value for it.
- `min` and `max` put every number before any text.
- A combined record has its fields in the order in which they first appeared. Nested objects and
  lists are taken whole. A field that's null wherever it appears stays null.
- A combined record has to fit `max_record_bytes` after each duplicate is added, or the merge ends,
  even if every duplicate fit, and even if a later one would have made it fit again.
- Under `newest` and `combine`, a key's record is sent only once the merge has reached another key,
  or its end.
- A `checkpoint_every` or a `resume` that's null counts as left out, as a `version` does.
- A declaration may have up to 64 KiB, not counting the token or the `,"resume":""` around it. It's
  refused if it has an unknown field, or names a field twice in the key.
- A last line that lacks its LF is ignored.
- While the caller isn't reading, the server takes in about 80 MiB of its lines, counting only the
  start of an oversized one. After that it counts as silent until it reads.
- The writes of a caller that's dropped as `idle` may fail before it has read as far as the `error`.
- A caller that's dropped or shut down while the output is backed up gets a reset, and no `error`.
- A shutdown doesn't wait for a merge to finish, and sends no checkpoint of its own.
- After its last line, unless that's `idle`, the server discards what a slow caller is still sending,
  so that the caller gets to read that line. That lasts until the caller closes, or is quiet while a
  new one needs its place.
