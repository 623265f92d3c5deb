# Notes

## Open questions about the spec
None.

## Rules that must always hold
1. My output is in the order that I declared, with ties settled by feed number, however the feeds'
   records are interleaved on the way in.
2. No record that was accepted is lost or sent twice, except as my policy for duplicates says.
3. A feed that steps backward is stopped, I'm told which record did it, and neither that record nor
   a later one of that feed is in my output.
4. Whenever the merge is waiting on a feed, that feed has permission to send.
5. I'm asked only for a feed that the merge is waiting on, and the server never holds more of a
   feed than one allowance.
6. Records with equal keys are kept, reduced to the newest or combined, just as I declared.
7. I'm never told `done` when a part of my data is missing. After a resume, it's up to me to send
   each feed from just where the checkpoint says.
8. If I send only what I'm asked for, and am never silent for a minute, a running merge isn't
   dropped for being slow, whether or not I'm reading.
9. With the same feeds and limits, the result up to any checkpoint, followed by the result of
   resuming from it, is exactly that of one unbroken merge, with the same last line.
10. Whatever I send after resuming, I'm sent no record that sorts at or before the checkpoint's key.
11. Until the connection ends, the server's lines reach me whole, once each and in order, however
    slowly I read.
12. A blank record is never in the result, and one that's passed over doesn't change any record that
    is.
13. If I send every line of my export, the record number in a `stopped` line or an error is that
    record's line in the file, even after a resume.
14. I'm never told `done` while a declared field is unseen, and resuming doesn't change which are,
    unless the token is from before fields were watched.
15. An `out_of_order` record sorts after every checkpoint that its merge sends or resumed from, or
    else its `stopped` line has `behind_checkpoint`.
16. No checkpoint that follows an `out_of_order` stop has a key at or after that record's.

## Other rules
- One connection carries one merge, and all of its feeds.
- When a feed is stopped, the others carry on, and the merge ends with `incomplete`. So `newest` may
  then send a stale record, and `combine` a short sum, for a key that the stopped feed had.
- A declared field is a part of the key, the version, or a field with a rule other than `newest`.
  It's unseen if some record was accepted, and no accepted record has it at its top level, even as
  null. A merge with any ends in `incomplete`, which lists them in code point order, but its records
  are the same.
- A resumed merge has seen the fields of its own records, and of those that its checkpoint covers,
  but not of any that had only arrived. A token from before fields were watched has seen them all,
  and so has every checkpoint that's descended from it.
- The newest record is the one with the greatest version. Without one, or between equal versions,
  it's the later in the merged order: the higher feed number, and then the later record of that feed.
- A record is a `bad_record` if an object in its first 100 levels repeats a name, if it begins with
  a byte-order mark, or if it has half of a surrogate pair anywhere.
- A record is blank if it's empty, or only spaces, tabs and CRs. It's passed over in silence, unless
  it's over `max_record_bytes`. It takes a record number and one of its feed's allowance, but isn't
  counted in `accepted` or `sent`, and order is judged against the last record that wasn't blank.
- If a blank uses the last of an allowance while the merge is waiting on that feed, the feed is asked
  again at once. A stopped feed's blanks are ignored, like the rest of its records.
- A CR between a record's tokens is passed on, so a caller has to split the output at LF alone.
- A number in quotes isn't a number, and a number isn't text. Either is a `bad_value` in a key or a
  version of the other ordering.
- Numbers are equal by value, so `1`, `1.0` and `1e0` are duplicates. So are two missing values.
- A number that's compared may have an exponent of up to 999,999,999 either way. One that's summed
  may have up to 400 digits on each side of its point, once it's written out in full.
- A version may have up to 254 bytes of text, or 250 significant digits.
- In a combined record, a sum is written with no exponent, and no zeros at the end of its fraction,
  even if only one duplicate had a value for it.
- `min` and `max` put every number before any text.
- A combined record has its fields in the order in which they first appeared. Nested objects and
  lists are taken whole. A field that's null wherever it appears stays null.
- A combined record has to fit `max_record_bytes` after each duplicate is added, or the merge ends,
  even if every duplicate fit, and even if a later one would have made it fit again.
- Under `newest` and `combine`, a key's record is sent only once the merge has reached another key,
  or its end.
- A checkpoint goes at the first place where the merge has finished one key and reached another, and
  has sent `checkpoint_every` records since the last checkpoint or `ready`. So none follows the last
  key. It's left out if a stopped feed has no accepted record that sorts after its key, or if it
  follows an `out_of_order` stop and doesn't sort strictly before that record. So with such a stop,
  allowance and timing may decide which checkpoints I get.
- A checkpoint's `used` is the number of each feed's last merged record, so it counts the blanks
  before that record, and none after it.
- A token works any number of times, on any server of the version that gave it or a later one, if
  `feeds`, `key`, `duplicates`, `version` and `rules` mean what they did. A rule of `"newest"` means
  the same as no rule.
- After a resume, a feed is stopped as `out_of_order` unless its first record that isn't blank sorts
  strictly after the checkpoint's key. Record numbers and counts go on from the checkpoint.
- A `stopped` line ends with `"behind_checkpoint":true` just if its record is `out_of_order`, and
  sorts at or before the key of the latest checkpoint that was sent or resumed from.
- A `checkpoint_every` or a `resume` that's null counts as left out, as a `version` does.
- A declaration may have up to 64 KiB, not counting the token or the `,"resume":""` around it. It's
  refused if it has an unknown field, or names a field twice in the key.
- A last line that lacks its LF is ignored.
- While the caller isn't reading, the server takes in about 80 MiB of its lines, counting only the
  start of an oversized one. After that it counts as silent until it reads.
- A caller that sends nothing for a minute may be dropped as `idle`, even while it's reading. Its
  writes may then fail before it has read as far as the `error`.
- A caller that's dropped or shut down while the output is backed up gets a reset, and no `error`.
- A shutdown doesn't wait for a merge to finish, and sends no checkpoint of its own.
- After its last line, unless that's `idle`, the server discards what a slow caller is still sending,
  so that the caller gets to read that line. That lasts until the caller closes, or is quiet while a
  new one needs its place.
