// What it means for the caller to have been told the truth. Only claims use this.
part of session

// How many of a feed's records the caller has been asked for, in all.
spec fn asked_count(lines: [Line], feed: Int) -> Int {
  lines.sum(line => if line is :need(asked, count) and asked == feed { count } else { 0 })
}

spec fn stop_count(lines: [Line], feed: Int) -> Int {
  lines.count(line => line is :stopped(stop) and stop.feed == feed)
}

spec fn record_lines(lines: [Line]) -> [Line] { lines.filter(line => line is :record(_, _)) }

spec fn checkpoint_count(lines: [Line]) -> Int { lines.count(line => line is :checkpoint(_, _)) }

// How many `record` lines there have been since the last checkpoint, or since `ready`.
spec fn records_since_checkpoint(lines: [Line]) -> Int {
  last = lines.last() else return 0
  if last is :checkpoint(_, _) { return 0 }
  records_since_checkpoint(lines[..lines.size - 1]) + if last is :record(_, _) { 1 } else { 0 }
}

// Whether a checkpoint belongs here: between two keys, after enough records, counting any that's
// still to be sent for the finished key, and where each stopped feed has got beyond that key, and
// hasn't stepped back to it.
spec fn Session.owes_checkpoint(self, lines: [Line]) -> Bool {
  @plan.checkpoint_every is some(interval)
    and @merge.sent.last() is some(last)
    and @merge.has_passed(last.record.key)
    and records_since_checkpoint(lines) + (if @resolver.is_holding() { 1 } else { 0 }) >= interval
    and every i, feed in @merge.feeds {
      (if feed.state is :stopped { @merge.has_accepted_after(i, last.record.key) })
        and if feed.refused_key is some(refused) { last.record.key < refused }
    }
}

// Whether every feed has been ended by the caller, all of its records have been dealt with, and no
// field is unseen.
spec fn Session.is_whole(self) -> Bool {
  (every feed in @merge.feeds { feed.state is :ended })
    and is_permutation(@resolver.taken, @merge.accepted)
    and not @resolver.is_holding()
    and every name: Text { not @is_unseen(name) }
}

// Whether none of these records has a declared field, nor any that the merge resumed after.
spec fn Session.is_absent_from(self, entries: [Entry], field: Int) -> Bool {
  watch.began_unseen(field, @merge.resumed_from?.unseen)
    and every entry in entries { not entry.record.has_field(@watch.fields.key_at(field)) }
}

// Whether a merge that resumes from here has just those fields unseen that no merged record had.
spec fn Session.has_noted_unseen(self, place: Checkpoint) -> Bool {
  every field in 0..@watch.fields.size {
    watch.began_unseen(field, place.unseen) == @is_absent_from(@merge.sent, field)
  }
}

// How many records have been accepted, even before the merge was resumed.
spec fn Session.accepted_total(self) -> Int {
  merge.skipped_total(@merge.resumed_from) + @merge.accepted.size
}

spec fn Session.is_unseen(self, name: Text) -> Bool {
  @accepted_total() != 0
    and @watch.fields.position(name) is some(field)
    and @is_absent_from(@merge.accepted, field)
}

// How many of a feed's records have been accepted or passed over on this connection.
spec fn Session.received_count(self, feed: Int) -> Int {
  (@merge.feeds.get(feed)?.record_count else 0) - merge.skipped_count(@merge.resumed_from, feed)
}

// How many records of the result were sent before the merge was resumed.
spec fn Session.skipped_sent_count(self) -> Int { @merge.resumed_from?.sent_count else 0 }

// Each feed may send just what the caller has been asked for, and hasn't sent yet.
spec fn Session.has_told_grants(self, lines: [Line]) -> Bool {
  every i, feed in @merge.feeds { asked_count(lines, i) == @received_count(i) + feed.allowance }
}

// Each stopped feed has one `stopped` line, and no other feed has any. It names the record after
// the last that was accepted or passed over.
spec fn Session.has_told_stops(self, lines: [Line]) -> Bool {
  (every i, feed in @merge.feeds {
    stop_count(lines, i) == if feed.state is :stopped { 1 } else { 0 }
  })
    and every line in lines {
      if line is :stopped(stop) {
        @merge.feeds.get(stop.feed) is some(feed)
          and feed.state is :stopped
          and stop.number == feed.record_count + 1
      }
    }
}

// The `record` lines are just what the policy for duplicates has let through, in order.
spec fn Session.has_told_records(self, lines: [Line]) -> Bool {
  @sent_count == @skipped_sent_count() + @resolver.given.size
    and record_lines(lines).size == @resolver.given.size
    and every i, entry in @resolver.given {
      record_lines(lines)[i] is :record(feed, text)
        and feed == entry.feed
        and text == entry.record.text
    }
}

// Each checkpoint counts the `record` lines before it, and the records of each feed up to its key.
spec fn Session.has_told_checkpoints(self, lines: [Line]) -> Bool {
  every at, line in lines {
    if line is :checkpoint(place, fingerprint) {
      fingerprint == @fingerprint
        and place.sent_count == @skipped_sent_count() + record_lines(lines[..at]).size
        and @merge.is_divided_by(place)
        and @is_result_divided_by(place)
    }
  }
}

// Whether the records that the checkpoint counts as sent are just those of the result that sort at
// or before its key. Nothing that's being held back could join them.
spec fn Session.is_result_divided_by(self, place: Checkpoint) -> Bool {
  place.sent_count <= @sent_count
    and (every i, entry in @resolver.given {
      (entry.record.key <= place.key) == (@skipped_sent_count() + i < place.sent_count)
    })
    and if @resolver.is_holding() {
      @merge.sent.last() is some(last) and last.record.key > place.key
    }
}

// Whether `key` sorts at or before any checkpoint that was sent or resumed from.
spec fn Session.is_behind_checkpoint(self, key: [u8], lines: [Line]) -> Bool {
  not merge.is_after(key, @merge.resumed_from)
    or any line in lines { line is :checkpoint(place, _) and key <= place.key }
}

// The checkpointer's `last_key` is the greatest key of those checkpoints, if there are any.
spec fn Session.has_kept_checkpoint_key(self, lines: [Line]) -> Bool {
  (every line in lines {
    if line is :checkpoint(place, _) { @checkpointer.last_key is some(key) and place.key <= key }
  }) and if @checkpointer.last_key is some(key) { @is_behind_checkpoint(key, lines) }
}

// A stop has the warning just if its record is out of order, and is behind a checkpoint.
spec fn Session.has_told_warnings(self, lines: [Line]) -> Bool {
  every line in lines {
    if line is :stopped(stop) {
      @merge.feeds.get(stop.feed) is some(feed)
        and (stop.fault.reason is :out_of_order) == (feed.refused_key is not none)
        and stop.is_behind_checkpoint
          == (feed.refused_key is some(key) and @is_behind_checkpoint(key, lines))
    }
  }
}

// Each checkpoint that follows an `out_of_order` stop sorts strictly before its record.
spec fn Session.has_withheld_checkpoints(self, lines: [Line]) -> Bool {
  every at, line in lines {
    every later in at + 1..lines.size {
      if line is :stopped(stop) and lines[later] is :checkpoint(place, _) {
        if @merge.feeds.get(stop.feed)?.refused_key is some(key) { place.key < key }
      }
    }
  }
}

// Whether `lines` tell the truth about the merge so far. Every step keeps this, unless it fails.
pub spec fn Session.has_told(self, lines: [Line]) -> Bool {
  @has_told_grants(lines)
    and @has_told_stops(lines)
    and @has_told_records(lines)
    and @has_told_checkpoints(lines)
    and @has_kept_checkpoint_key(lines)
    and @has_told_warnings(lines)
    and @has_withheld_checkpoints(lines)
    and @sent_count - @checkpointer.last_sent_count == records_since_checkpoint(lines)
    and if lines.any(line => line is :done(_, _)) { @is_whole() }
}

spec fn is_blank(bytes: [u8]) -> Bool {
  every byte in bytes { byte is ' ' | '\t' | '\r' }
}

// Whether nothing that decides the result has changed, and the caller has been told nothing but
// perhaps to send more of this feed.
spec fn Session.has_passed_over(
  self,
  feed: Int,
  before: Session,
  lines: [Line],
  earlier: [Line],
) -> Bool {
  @merge.accepted == before.merge.accepted
    and @merge.sent == before.merge.sent
    and identical(@resolver, before.resolver)
    and @merge.feeds.size == before.merge.feeds.size
    and (every i, was in before.merge.feeds {
      @merge.feeds[i].state == was.state
        and @merge.feeds[i].last_key == was.last_key
        and @merge.feeds[i].last_number == was.last_number
    })
    and (lines == earlier or lines == earlier + [:need(feed, @merge.full_allowance)])
}

// Whether the feed's next record has been accepted, if it's valid and in order, or else has stopped
// the feed and been named in the last line.
spec fn Session.has_judged(self, feed: Int, bytes: [u8], before: Session, lines: [Line]) -> Bool {
  source = before.merge.feeds.get(feed) else return false
  number = source.record_count + 1
  parsed = valid_record(bytes, @plan, before.watch)
  if parsed is some(valid)
      and valid.key >= source.last_key
      and merge.is_after(valid.key, @merge.resumed_from) {
    @merge.accepted.last() is some(entry)
      and @merge.accepted == before.merge.accepted + [entry]
      and entry.feed == feed
      and entry.number == number
      and entry.record == valid
  } else {
    @merge.accepted == before.merge.accepted
      and lines.last() is some(:stopped(stop))
      and stop.feed == feed
      and stop.number == number
      and stop.bytes == bytes
      and (stop.fault.reason is :out_of_order) == (parsed is not none)
      and @merge.feeds.get(feed)?.refused_key == parsed?.key
  }
}

fn valid_record(bytes: [u8], agreed: Plan, watched: Watch) -> Record? {
  record.parse(bytes, agreed, watched) catch _ { none }
}

// Whether `line` has the right counts, and lists any stopped feeds and unseen fields.
spec fn Session.is_summary(self, line: Line) -> Bool {
  stopped = range_list(0, @merge.feeds.size).filter(i => @merge.feeds[i].state is :stopped)
  match line {
    :done(accepted, sent) => accepted == @accepted_total()
      and sent == @sent_count
      and (every feed in @merge.feeds { feed.state is not :stopped })
      and every name: Text { not @is_unseen(name) }
    :incomplete(accepted, sent, listed, unseen) => accepted == @accepted_total()
      and sent == @sent_count
      and not (listed.is_empty() and unseen.is_empty())
      and listed == stopped
      and every name: Text { unseen.has(name) == @is_unseen(name) }
    else => false
  }
}
