# Reviews

## 2027-01-06, of faeee5c
**No bug found.** All of this was tried on the built server, over real sockets:
- 6,000 drawn merges against a separate model written from README.md, with every policy and rule,
  compound keys, ties, odd numbers and text, blanks and stops. Each of their 18,871 checkpoints was
  resumed on a second server, and gave the rest of the unbroken result.
- The edges of the limits on records, versions, exponents and sums, with CRs at the size limit. Also
  4,096 feeds, 1 MiB keys and their tokens, 130,000 fields and 500,000 levels of nesting. Nothing
  panicked, and the server's memory peaked at about 140 MB.
- Bad JSON, bad declarations, HTTP, a token cut or changed at each place, the same feed twice, and a
  result fed back in.
- A full server (94 merges at once), a kill and a resume, SIGTERM while busy, and callers that are
  silent, send a byte at a time, read slowly or close their sending side.

### For the owner to decide
These were all seen, and could hurt a user. Each is documented or could fairly be wanted, so none is
counted as a bug. The key is `id` as a number, and a bare number is a record with only that `id`.

1. **A misnamed key field leaves one record, and `done`.** Under `newest`, `{"ID":1}`, `{"ID":2}` and
   `{"ID":3}` give just `{"ID":3}` and `done {"accepted":3,"sent":1}`, since missing values are
   duplicates. A key of `user.id` on nested records does the same. Should a caller be able to say
   that a part of the key is required?
2. **A resume can lose records, and say `done`.** With `checkpoint_every` 2, the feed 1, blank, 3, 5, 2
   gets a checkpoint with `used` [3], and is then stopped at the 2. Mend the file to 1, 2, 3, 5, skip
   three lines and resume. The joined result is 1, 3, 5 and `done`. Without the blank, that resume is
   stopped. README.md warns against changing used lines, but sorting is the obvious way to mend
   `out_of_order`. Skipping a line too many also ends in `done`, and a forged token's counts are
   believed. Should a resume check its place, perhaps against each feed's last used record?
3. **A caller that's steadily reading can be dropped as `idle`.** With the defaults, one feed of 200
   small records, and a caller that answers each `need` and reads a record every 1.2 s, the merge
   ends in `idle` after 64 records. At allowance 1,024, ten records a second is too slow. Empty lines
   prevent it, as README.md advises, but its "neither sends nor reads" suggests that reading is
   enough. Should the rule change, or those words?
4. **A record after the last `end` isn't `not_allowed`.** With one feed, 1, `end 0`, 2 in one write
   gives 1 and `done {"accepted":1,"sent":1}`, and so does a blank in place of the 2. The merge is
   over by then, so only the counts show the caller's mistake. The ticket's case 7 gets its error
   because a second feed is still open.
5. **A caller that has closed its sending side can't pause for long.** It can't send empty lines.
   One that sent 60 records of 20 KB and `end 0`, closed that side and waited 200 s got a reset, and
   no `done`. Reading slowly with no pause worked.
6. **Records that follow a stop can be wrong, and not only missing.** With `n` summed, feed 0 has
   `{"id":1,"n":1}`, and feed 1 has a bad line and then `{"id":1,"n":5}`. The result has `"n":1`. It
   ends in `incomplete`, but a caller that stores records as they come has stored a short sum.
7. **Under `combine`, a cleared field comes back.** `"email":"a"` at version 1 and `"email":null` at
   version 2 give version 2 with `"email":"a"`. No rule lets a null win.
8. **Some sound data ends a feed or a merge,** though the caller is told. A byte-order mark stops an
   export at its first line. `combined_too_large` ends the merge even if a later duplicate would have
   made the record fit.

## 2027-01-06, a second review, of 76c0a44
**No bug found.** This one looked where the first didn't, again on the built server:
- JSON, against Python's parser. 40,000 records with odd escapes, numbers and nesting around 100
  levels kept their values through `combine`, and none grew. Of 120,000 mutated records, just the
  invalid ones were refused.
- Slow output: 300 merges of about 20 MB, eight at once, with uneven reading and empty lines, were
  right to the byte. Callers that sent empty lines and read nothing for seven minutes got their whole
  result. So did finished ones that left it unread for two minutes on a full server.
- Tokens to and from the server before blanks (fe2a265), 540 altered tokens with a right checksum,
  and declarations at the edge of 64 KiB, whole or in pieces, with a token or without. Nothing panicked.
- Shapes that might be slow: two million duplicates of one key, 4,000 rules, one huge value among
  300,000 small ones, and a checkpoint after every record of 4,096 feeds. None took over 5 s.
- 12,000 abandoned merges, 400 finished callers that never close, a 3 GB line and a server paused for
  70 s did no harm. 32 merges of 1 MiB keys at once took 3.5 GB, and a small one beside them 0.1 s.

### For the owner to decide
These were all seen, and are in addition to the eight above. None is counted as a bug, since each
follows the documented rules or could fairly be wanted.

9. **A misnamed version or rule gives wrong values, and `done`.** With the version declared as `V`,
   feed 0's `{"id":1,"v":9}` loses to feed 1's `{"id":1,"v":2}`. With the rule `"hit":"sum"`, `hits`
   of 2 and 3 give 3. Unlike in case 1, the counts are right, so nothing shows the mistake. Should the
   caller be told of a declared field that no record had?
10. **A resume with the shards in another order can keep a stale record, and say `done`.** Under
    `newest` with no version, feed 0 has 1, `{"id":2,"s":"old"}`, and feed 1 has 1, `{"id":2,"s":"new"}`.
    Resume after key 1 with the feeds swapped, and the result has `old`. A token doesn't know which
    shard a feed was. Should feeds have names?
11. **After `out_of_order`, the latest checkpoint may be useless.** With `checkpoint_every` 1, feed 0
    has 1, 999, 3, where 999 is a slip for 2, and feed 1 has 4, 5, 6. The stop names the 3, and
    checkpoints follow at 1, 4, 5 and 6. With the file mended, only the first resumes to `done`, and
    the others stop feed 0 again. A caller that keeps only its latest token has to start over. Should
    checkpoints be left out from the offending record's key on?
12. **Numbers and times in quotes are compared as text, with no warning.** `max` of `"9.50"` and
    `"10.00"` is `"9.50"`, and many exports quote their decimals. As a text version,
    `2027-01-06T10:00:00Z` beats the later `2027-01-06T10:00:00.5Z`. Both end in `done`. Should `min`
    and `max` declare an ordering, as a key does, and should README.md warn about times?
13. **An older server calls a sound token damaged.** The checkpoint after 1, blank, 2 is refused by
    fe2a265 with `the token is damaged`, though README.md says "this server or any other". It matters
    only in a rollback, or with mixed versions. The older server's token works on this one.
14. **An empty line before the declaration is a `bad_line`.** So a caller can't begin its keep-alives
    as soon as it connects, while it opens its shards.
