// What the claims on each part add up to, from the caller's side.
part of session

// Of any two records that leave the merge one after the other, the first is earlier in the declared
// order of their JSON, or they're duplicates and its feed's number is no higher.
pub proof fn merged_in_declared_order(session: Session, at: Int) {
  require 1 <= at < session.merge.sent.size

  spec first = session.merge.sent[at - 1]
  spec second = session.merge.sent[at]
  claim record.read_document(first.record.text) is some(a)
    and record.read_document(second.record.text) is some(b)
    and (order.is_before(a.root(), b.root(), session.plan.key)
      or (order.are_duplicates(a.root(), b.root(), session.plan.key) and first.feed <= second.feed))

  prove session.merge.accepted.has(first) and session.merge.accepted.has(second)
  if record.read_document(first.record.text) is some(a)
      and record.read_document(second.record.text) is some(b) {
    sort_key.keys_compare_as_declared(
      a.root(),
      b.root(),
      session.plan.key,
      first.record.key,
      second.record.key,
    )
  }
}

// Neither the record that a `stopped` line names, nor a later one of its feed, is ever merged.
pub proof fn nothing_from_a_stop_on(session: Session, lines: [Line], line: Line) {
  require session.has_told(lines), lines.has(line)
  claim if line is :stopped(stop) {
    every entry in session.merge.sent { entry.feed != stop.feed or entry.number < stop.number }
  }
}

// No record that has been merged has the number of one that was passed over, and none is blank.
pub proof fn no_blank_is_merged(session: Session, entry: Entry) {
  require session.merge.sent.has(entry)
  claim not is_blank(entry.record.text)
  claim every blank in session.merge.blanks {
    blank.feed != entry.feed or blank.number != entry.number
  }

  spec (feed, number) = (entry.feed, entry.number)
  prove session.merge.accepted.has(entry)
  prove session.merge.accepted.count(one => one.feed == feed and one.number == number) >= 1
  prove session.merge.blanks.count(one => one.feed == feed and one.number == number) == 0
}

// After `done`, no feed was stopped, and each accepted record was sent, or else a newer duplicate
// was sent for it.
pub proof fn done_means_nothing_is_missing(session: Session, lines: [Line]) {
  require session.has_told(lines), lines.any(line => line is :done(_, _))
  claim every line in lines { line is not :stopped(_) }
  claim if session.plan.duplicates is :keep {
    is_permutation(session.resolver.given, session.merge.accepted)
  } else {
    every entry in session.merge.accepted {
      any sent in session.resolver.given { duplicates.is_no_newer(entry, sent) }
    }
  }
}

// Whatever the caller sends after resuming, each `record` line is for a key after the checkpoint's.
pub proof fn nothing_from_before_the_checkpoint(session: Session, lines: [Line], at: Int) {
  require session.has_told(lines), 0 <= at < record_lines(lines).size
  claim if session.merge.resumed_from is some(place) {
    session.resolver.given.get(at) is some(entry)
      and record_lines(lines)[at] is :record(_, text)
      and text == entry.record.text
      and entry.record.key > place.key
  }
}

// Unless its `stopped` line warns of it, a record that's out of order sorts after the checkpoint
// that the merge resumed from, and after every one that it has sent, before or since.
pub proof fn no_checkpoint_is_unsafe_in_silence(session: Session, lines: [Line], line: Line) {
  require session.has_told(lines), lines.has(line)
  claim if line is :stopped(stop)
      and stop.fault.reason is :out_of_order
      and not stop.is_behind_checkpoint {
    session.merge.feeds[stop.feed].refused_key is some(key)
      and (if session.merge.resumed_from is some(place) { key > place.key })
      and every other in lines {
        if other is :checkpoint(place, _) { key > place.key }
      }
  }
}

// After `done`, each declared field was in an accepted record, unless there were none, or the
// checkpoint that the merge resumed from had seen it.
pub proof fn done_means_no_field_is_unseen(session: Session, lines: [Line], name: Text) {
  require session.has_told(lines), lines.any(line => line is :done(_, _))
  require session.plan.declares(name), session.accepted_total() != 0
  claim (any entry in session.merge.accepted { entry.record.has_field(name) })
    or (session.merge.resumed_from is some(place)
      and session.watch.fields.position(name) is some(field)
      and not watch.began_unseen(field, place.unseen))
}
