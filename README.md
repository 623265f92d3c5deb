# feedmerge

feedmerge is a TCP server that merges many sorted feeds of JSON records into one, such as the exports
of a dozen database shards. It asks for just the feed that it needs next, holds only a little of each,
and streams the result back. Records with equal keys are kept, reduced to the newest, or combined. A
merge that breaks can be resumed from a checkpoint.

## Merging sorted files
Build the server, and start it:

    stet build
    tmp/main --listen 127.0.0.1:7400

It saves nothing, and has no sign-in or encryption, so listen only where you trust the network.

The server sends `need` whenever it wants more of a feed, and a caller answers with that feed's next
records. This caller merges files of any length, with one JSON record on each line. Save it as
merge.py:

```python
# Usage: python3 merge.py DECLARATION FILE...
import itertools, json, socket, sys

files = [open(path, "rb") for path in sys.argv[2:]]
declaration = {**json.loads(sys.argv[1]), "feeds": len(files)}
server = socket.create_connection(("127.0.0.1", 7400))
server.sendall(b"merge %s\n" % json.dumps(declaration).encode())

for line in server.makefile("rb"):
    word, _, rest = line.partition(b" ")
    if word == b"need":
        feed, count = map(int, rest.split())
        records = itertools.islice(files[feed], count)
        batch = [b"record %d %s\n" % (feed, record.rstrip(b"\n")) for record in records]
        if len(batch) < count:
            batch.append(b"end %d\n" % feed)
        server.sendall(b"".join(batch))
    elif word == b"record":
        sys.stdout.buffer.write(rest.partition(b" ")[2])
    elif word != b"ready":
        print(line.decode(), end="", file=sys.stderr)
        if word == b"done":
            sys.exit(0)

sys.exit("the result isn't whole")
```

In another terminal, make two files that are sorted by `id`, and merge them:

```bash
seq 1 2 99999 | sed 's/.*/{"id":&}/' > odd.jsonl
seq 2 2 100000 | sed 's/.*/{"id":&}/' > even.jsonl
python3 merge.py '{"key":[{"field":"id","ordering":"number"}]}' odd.jsonl even.jsonl > merged.jsonl
head -n 3 merged.jsonl
```
```text
done {"accepted":100000,"sent":100000}
{"id":1}
{"id":2}
{"id":3}
```

Use the result only if merge.py says `done`, and so exits with 0. Otherwise its records may be
[wrong, and not only missing](#stops-and-errors). If your files or your output could stall for a
minute, your caller also has to send empty lines, which this one doesn't.

## The protocol
One connection carries one merge. Lines are UTF-8, and end with LF (the caller's may end with CR LF).
Feeds are numbered from 0, and each feed's records from 1.

A caller is one loop: on `need F N`, send the next N records of feed F, or all that are left and then
`end F`. It may send them at its own pace, or all at once before it reads again. The server won't ask
for F again until all N have arrived.

| The caller sends | Meaning |
|-|-|
| `merge DECLARATION` | The first line. See below. |
| `record F JSON` | Feed F's next record, a JSON object or a blank. It uses one of F's allowance. |
| `end F` | Feed F has no more. It needs no allowance, and may be repeated. |
| an empty line | Nothing. A caller that sends nothing for a minute may be dropped, even while it's reading: only sending is sure to count. So once you've declared the merge, send this while a shard, or whatever takes the result, is slow. |

| The server sends | Meaning |
|-|-|
| `ready {"allowance":N}` | The declaration is accepted. If it resumes a merge, the checkpoint's `sent` and `used` are there too. |
| `need F N` | The merge is waiting on feed F, which may send N more records. If it crossed with your `end F`, ignore it. |
| `record F JSON` | The next record of the result, from feed F. Unless it was combined, it's exactly as it was sent. |
| `checkpoint {"sent":S,"used":[U0,U1,…],"token":"…"}` | The result's S records so far were made from exactly the first U records of each feed, counting blanks. Only if you ask for these. |
| `stopped F {"record":K,"reason":…,"message":…,"text":…}` | Feed F is stopped at its record K, whose first 1,024 bytes are in `text`. Its earlier records still count, and the rest are ignored. The other feeds carry on. It may end with [`"behind_checkpoint":true`](#mending-a-feed-thats-out-of-order). |
| `done {"accepted":…,"sent":…}` | The last line: every feed ended, no declared field is [unseen](#unseen-fields), and the result is whole. |
| `incomplete {"accepted":…,"sent":…,"stopped":[F,…],"unseen":[NAME,…]}` | The last line, if any feed was stopped or any declared field is unseen. `stopped` may be empty, and `unseen` is left out if it would be. |
| `error {"reason":…,"message":…}` | The last line, if the merge can't go on. |

### Stops and errors
**The result is whole only if its last line is `done`.**

- A feed is stopped for `out_of_order`, `too_large`, `bad_record` (not a valid JSON object) or
  `bad_value` (a field doesn't suit the key, the version or its rule).
- An error is `bad_declaration`, `bad_line`, `not_allowed` (a record beyond the allowance, or after
  `end`), `combined_too_large`, `busy`, `idle`, `shutting_down` or `closed`.

**Records that follow a stop may be stale, or have short sums.** The other feeds carry on without the
rest of the stopped one, which may have had a newer record for a key, or more to add to it. If you
store records as they come, don't trust those after a `stopped` line.

### Blank records
A record is blank if what follows `record F ` is empty, or only spaces, tabs and CRs. The server
passes over it without a word, under every policy. So you can send every line of an export, and the
record number in a `stopped` line or an error is that record's line in the file.

- A blank takes a record number and one of its feed's allowance, but isn't counted in `accepted` or
  `sent`. If blanks use up the allowance, you're asked again once the merge is waiting on that feed.
- It has no key. The next record's order is judged against the feed's last one that wasn't blank.
- Like any record, it's `not_allowed` beyond the allowance or after `end F`, and `too_large` if it's
  over `max_record_bytes`.
- It needs the space after the feed's number. `record F` alone is a `bad_line`, and a wholly empty
  line is only a keep-alive.

### The declaration
| Field | Default | Meaning |
|-|-|-|
| `feeds` | | How many, from 1 to 4,096. |
| `key` | | 1 to 32 parts, the most significant first. |
| `duplicates` | `"keep"` | `"keep"`, `"newest"` or `"combine"`. |
| `version` | none | `{"field":…,"ordering":…}`, whose greatest value marks the newest record. Not with `keep`. |
| `rules` | `{}` | A rule for each field that you name. Only with `combine`, and not for a field of the key. |
| `allowance` | 64 | How many records to ask for at a time, from 1 to 1,024. Raise it on a slow link. |
| `max_record_bytes` | 65,536 | The largest record, sent or combined, up to 1 MiB. |
| `checkpoint_every` | none | The fewest records between checkpoints, from 1 to 1,000,000,000. |
| `resume` | none | The token of a checkpoint to go on from. |

The server lowers the allowance until all feeds' together are at most 65,536 records, and 32 MiB of
the largest ones. It refuses a merge if not even 1 fits, so for over 512 feeds, lower
`max_record_bytes`.

| A part of the key has | Default | Meaning |
|-|-|-|
| `field` | | The name of a top-level field. |
| `ordering` | | `"number"` compares JSON numbers exactly, with no rounding. `"text"` compares strings by code point, as a database's binary or C collation of UTF-8 does. |
| `direction` | `"ascending"` | Or `"descending"`. |
| `missing` | `"last"` | Or `"first"`: where an absent or null value goes, whichever the direction. |

**Numbers and times in quotes compare as text,** in a key, in a version, and under `min` and `max`.
So `"9.50"` is greater than `"10.00"`, and `"2027-01-06T10:00:00Z"` is greater than the later
`"2027-01-06T10:00:00.5Z"`. Nothing warns of that. Export numbers without quotes, and times in one
zone with a fixed number of digits. Under the `"number"` ordering, a number in quotes is a `bad_value`,
and under `"text"`, so is one without them.

### Equal keys
Ties go to the lower feed number, and within a feed, records stay as they came. The newest record is
the one with the greatest version, and a missing version is the oldest. Between equal versions, or if
none is declared, the one that's later in that order is newer.

- `keep` sends them all.
- `newest` sends only the newest.
- `combine` sends one record with all of their fields, under the newest one's feed number. A field's
  rule is `"newest"` (the default), `"oldest"`, `"min"`, `"max"` or `"sum"`. Every rule skips absent
  and null values. `min` and `max` take numbers or text, and sums are exact.

This adds up the `hits` of each `id`:

```bash
printf '%s\n' '{"id":1,"hits":2}' '{"id":10,"hits":1,"name":"ten"}' > a.jsonl
printf '%s\n' '{"id":9,"hits":5}' '{"id":10,"hits":3}' > b.jsonl
python3 merge.py '{"key":[{"field":"id","ordering":"number"}],"duplicates":"combine","rules":{"hits":"sum"}}' \
  a.jsonl b.jsonl > summed.jsonl
cat summed.jsonl
```
```text
done {"accepted":4,"sent":3}
{"id":1,"hits":2}
{"id":9,"hits":5}
{"id":10,"hits":4,"name":"ten"}
```

### Unseen fields
A declared field is a part of the key, the version, or a field with a rule other than `newest`. It's
*unseen* if some record was accepted, and no accepted record of any feed has it at its top level,
even as null. Its name is then probably wrong, so records may have been taken for duplicates, or
given wrong values. The result's records are sent as usual, but the last line is `incomplete`, and
`unseen` lists each such name once, in code point order.

- A name that's wrong in only some records or feeds isn't caught.
- A field that's rightly absent from all of them is still unseen. Leave it out of the declaration, or
  give one record a null for it.
- A resumed merge counts its own records, and those that its checkpoint covers. A token from a server
  that didn't watch for unseen fields counts as having seen them all.

### Checkpoints and resuming
A checkpoint goes where the merge has finished one key, the checkpoint's, and reached another. It's
at the first such place after `checkpoint_every` records, counted from the last checkpoint or from
`ready`. It's left out if a stopped feed has no accepted record that sorts after its key, since
mending that feed could change what was sent. After an `out_of_order` stop, it's also left out unless
its key sorts strictly before the offending record. The allowance and timing decide how far the merge
has got by that stop, so they may then decide which checkpoints you get. Otherwise they make no
difference.

To resume, keep the result's first S records, and drop any that came after them. Declare the merge
again with the token as `resume`, on this server or another. Every feed is asked for, even one
that had ended, so send each from its record U+1. Record numbers and counts go on from there.
U is the number of the feed's last merged record, so it counts the blanks before that one and none
after it. If you send every line of a file, skip its first U lines.

**A resume needs each shard under the same feed number as before.** A token doesn't know which shard
a feed was. If you swap two, the wrong lines may be skipped, or a tie may go to a stale record, and
the merge may still say `done`.

Here feed 0 was stopped at its third record, after a checkpoint:

```text
> merge {"feeds":2,"key":[{"field":"id","ordering":"number"}],"checkpoint_every":2}
< ready {"allowance":64}
< need 0 64
< need 1 64
> record 0 {"id":1}
> record 0 {"id":3}
> record 0 {"id":"six"}
< stopped 0 {"record":3,"reason":"bad_value","message":"id has to be a number","text":"{\"id\":\"six\"}"}
> record 1 {"id":2}
> record 1 {"id":5}
> end 1
< record 0 {"id":1}
< record 1 {"id":2}
< checkpoint {"sent":2,"used":[1,1],"token":"gptS9_6DlTx5oE_xQgEBRwOAAAABMgACWCA3lVMt_BOgpKw634Si6YpGvzGFAVFmAATE_vjTzYs0jWrhLUk"}
< record 0 {"id":3}
< record 1 {"id":5}
< incomplete {"accepted":4,"sent":4,"stopped":[0]}
```

Keep the first two records, mend the bad one, and send each feed from its second. These few fit
in the first allowance, so this example doesn't wait for `need`:

```bash
exec 3<>/dev/tcp/127.0.0.1/7400
cat >&3 <<'END'
merge {"feeds":2,"key":[{"field":"id","ordering":"number"}],"resume":"gptS9_6DlTx5oE_xQgEBRwOAAAABMgACWCA3lVMt_BOgpKw634Si6YpGvzGFAVFmAATE_vjTzYs0jWrhLUk"}
record 0 {"id":3}
record 0 {"id":6}
end 0
record 1 {"id":5}
end 1
END
cat <&3
```
```text
ready {"allowance":64,"sent":2,"used":[1,1]}
need 0 64
need 1 64
record 0 {"id":3}
record 1 {"id":5}
record 0 {"id":6}
done {"accepted":5,"sent":5}
```

**The server can't tell if you skip too many records, or have changed those already used.** It will
still say `done`. If you skip too few, that feed is stopped as `out_of_order`, since its first record
that isn't blank has to sort strictly after the checkpoint's key.

- `feeds`, `key`, `duplicates`, `version` and `rules` must mean what they did, however they're
  spelled. `allowance`, `max_record_bytes` and `checkpoint_every` may change or be left out.
- Otherwise the `bad_declaration`'s message begins with `mismatch`. For a token that has been cut or
  changed, it's `the token is damaged`.
- A token needs the version of the server that gave it, or a later one.
- A token can be used any number of times. It holds the checkpoint's key, unencrypted, and doesn't
  resist forgery. With the longest key it has about 1.4 MB, none of which counts toward the
  declaration's 64 KiB.

### Mending a feed that's out of order
**A checkpoint is safe only if its used lines stay unchanged, and all later records sort after its
key.** Sorting a file can move a record in among the lines that you skip, and it's then lost.

If an `out_of_order` record sorts at or before the key of the latest checkpoint that was sent or
resumed from, its `stopped` line gets a last field, `"behind_checkpoint":true`. No other has that
field. If the record's key is right, that checkpoint is unsafe, so go back to one from before that
key, or start over.

The warning judges only the offending record. The rest of its feed is never looked at, so a later
record may be behind the checkpoint even if there's no warning.

## What's proved
Every rule in this section is proved for any declaration and any lines from the caller, in any
interleaving, until the merge finishes or an `error` ends it. Lines that come after that are never
looked at. src/promises.stet has the main rules from the caller's side.

The proofs rely on reading the caller's lines and printing the JSON of replies, which are [only
tested](#whats-only-tested). They also take a record's values from Stet's JSON parser, and rely on its
libraries for big numbers and connections. They don't say that the server never panics, or how long it
takes. Two things that they assume are checked on every call: that the parser's numbers are made of
digits, and that a feed had permission for a record that's merged.

**Order**
- Records are merged in the declared order of their JSON values, with ties settled by feed number.
  That covers direction, numbers by their exact value, text by its UTF-8 bytes, the place of a
  missing value and later parts of the key. src/order.stet states that order.
- Two records count as duplicates just when every part of their keys is equal.
- The merge loses and repeats no accepted record, and invents none.

**Duplicates**
- Under `keep`, the `record` lines are the merged records, as they were sent.
- Under `newest` and `combine`, the result has one record for each key, in order, under the feed
  number of that key's newest record. Under `newest`, the text is that record's, unchanged.
- Under `combine`, a key's only record is unchanged, and otherwise all of its records are combined,
  in the merged order. Of the values that a field is given, it keeps the one that its rule picks, or
  their exact sum.
- Combining ends the merge just when a duplicate takes its record over `max_record_bytes`.

**Blanks and record numbers**
- No blank is ever merged, or counted as accepted.
- Of the records that a feed may send, only blanks that fit `max_record_bytes` are passed over, and
  they always are. Passing one over changes no other record, ends or stops no feed, and doesn't
  affect whether the next record is in order. The server says nothing but perhaps `need`.
- Until a feed is stopped, each of its `record` lines takes the next number, blank or not, and no
  other line takes one. A `stopped` line's `record` is its record's number.

**Stops and the last line**
- Apart from those blanks, a record that a feed may send is accepted if it's valid and in order. It's
  in order unless it sorts before its feed's last accepted record, or at or before the key that the
  merge resumed from. One that's over `max_record_bytes` is never valid.
- A record that's invalid or out of order stops its feed, and one `stopped` line names it. The reason
  is `out_of_order` just if the record was valid. Neither it nor a later record of that feed is merged.
- `done` is said only when the caller has ended every feed, none was stopped, no declared field is
  unseen, and every accepted record has been sent or resolved as a duplicate. A merge that runs to
  its end says `done`, or else `incomplete` with the stopped feeds and unseen fields, and the counts
  are right. After a resume, `done` doesn't show that you skipped the right records.
- The unseen fields are just the declared ones that no accepted record has, and that any checkpoint
  it resumed from hadn't seen.

**Checkpoints and resuming**
- A checkpoint is sent just where [the protocol](#checkpoints-and-resuming) puts one.
- Its `sent` counts the result's records so far, and its `used` has the number of each feed's last
  merged record.
- It covers exactly the accepted records that sort at or before its key, and a resume's `accepted`
  starts from their count. If a record that belongs among them arrives later, it stops its feed, and
  the checkpoint doesn't cover it.
- It notes as unseen just the declared fields that no merged record has had.
- A `stopped` line has `behind_checkpoint` just if its record is `out_of_order`, and sorts at or
  before a checkpoint that the merge sent or resumed from. Every checkpoint after an `out_of_order`
  stop sorts strictly before that record.
- A resumed merge's `ready`, record numbers and counts go on from the checkpoint that it read from
  the token. Whatever the caller sends, it's sent no record at or before that checkpoint's key.

**Writing to the connection**
- The server writes its lines in order, and skips or repeats no byte, however slowly the caller reads.
- Nothing else is written while the merge runs, and none of its lines follows a write that failed.

**Allowances**
- An open feed may send exactly as many records as its `need` lines add up to. Whenever the merge is
  waiting on a feed, that feed has been asked for more than it has sent, and no other feed is asked.
- The server never waits for the caller's next line until it has written all that it has to say,
  including every `need`.
- The server's room for input fits a whole allowance and an `end` from every feed, even if the
  records are oversized. That doesn't count empty lines, which take some of the room too.
- The merge never holds more than one allowance of a feed, apart from the latest key's duplicates
  and the connection's buffers. An accepted declaration fits the two limits on allowances.

## What's only tested
Nothing in this section is proved.

- **Reading.** Tests cover reading the declaration, splitting the input into lines, cutting an
  oversized line short, and handing each line to the merge once and in order. They also cover which
  records are valid, apart from the limit on their size.
- **Printing.** Tests cover the JSON in the `ready`, `checkpoint`, `stopped`, `done`, `incomplete` and
  `error` lines, so a count, a record number, a name or a warning is only tested to be printed as it
  was worked out. They also cover the numbers inside the messages of `out_of_order` and
  `combined_too_large`, and that unseen fields are listed once each, in order.
- **Combining.** Tests cover going through a record's fields and writing out the combined ones, and
  that a combined record's text still has its key.
- **Blanks.** Tests show that a whole result is the same with and without its blanks.
- **Tokens.** Tests show that a token gives its checkpoint back, with the same names unseen, and that
  it's refused if it's damaged or doesn't match.
- **Resuming.** Tests show that the result up to a checkpoint, followed by the resumed one, equals an
  unbroken merge's. For one misplaced record, they show that you can sort a feed that got no warning,
  and resume.
- **The connection.** Tests show that the server goes on reading while it waits to write, and that it
  writes its last lines once the merge is over. The `error` for a timeout, a shutdown or closed input
  is written afterward, and they show that it never comes partway through a line.
- **Everything else,** including errors, timeouts and shutdown, is only tested too.

`stet prove` checks the proofs, and `stet test --scripts` runs these tests:
- src/model.tests compares drawn conversations with a plain model, including blank, bad and
  oversized records, and callers that send `end` unasked. It resumes from every checkpoint, and
  compares the joined result with the model's unbroken one.
- src/session.tests has worked examples of whole merges, src/blanks.tests of blank records,
  src/unseen.tests of unseen fields, and src/backward.tests of records that are out of order among
  checkpoints.
- src/resuming.tests has worked examples of checkpoints, and src/checkpoint.tests damages tokens.
- src/main.tests covers connections, timeouts and input that's split anywhere.
- src/talk.tests draws callers that send and read at any pace while the output is backed up.
- test/run.stet runs the built server at its largest sizes, and test/sharing.stet checks that long
  combining lets another merge run. test/resume.stet resumes from the largest tokens after a restart,
  and test/readme.stet runs this page's examples.

On loopback, one merge of a dozen feeds moved about 700,000 records of 100 bytes a second. The worst
input that was tried took 150 MB.
