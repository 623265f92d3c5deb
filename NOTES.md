# Notes

## Open questions about the spec
- **Does a stopped feed end the whole merge?** The spec says only that the feed is stopped. Here the
  other feeds carry on, and the merge ends with `incomplete` in place of `done`.
- **What makes a record the newest?** The spec doesn't say. Here the caller may name a version
  field. Without one, or between equal versions, the record that's later in the merged order is
  newer: the higher feed number, and then the later record of that feed.
- **Do the feeds have connections of their own?** The spec has one caller, who declares the feeds
  and gets the result. So here one connection carries one merge and all of its feeds.

## Rules that must always hold
1. My output is in the order that I declared, with ties settled by feed number, however the feeds'
   records are interleaved on the way in.
2. No record that was accepted is lost or sent twice, except as my policy for duplicates says.
3. A feed that steps backward is stopped, I'm told which record did it, and neither that record nor
   a later one of that feed is in my output.
4. Whenever the merge is waiting on a feed, that feed has permission to send.
5. I'm asked only for a feed that the merge is waiting on, and the server never holds more of a
   feed than one allowance.
6. Records with equal keys are kept, reduced to the newest or combined, just as I declared.
7. I'm never told `done` when a part of my data is missing.
