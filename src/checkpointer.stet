// Keeps track of one merge's checkpoints: where the last was, and where the next may go.
import ./checkpoint { Checkpoint }
import ./plan { CheckpointInterval }
import ./sort_key { SortKey }

// The checkpoint that a merge resumed from counts as its last, until it sends one.
pub type Checkpointer {
  pub readonly interval: CheckpointInterval?,  // none if the caller asked for no checkpoints
  pub readonly last_sent_count: Int,           // 0 if there has been no checkpoint
  pub readonly last_key: SortKey?,
  // that of the latest merged record, if there's an interval
  pub readonly next_key: SortKey? = none,
}

pub fn Checkpointer.new(interval: CheckpointInterval?, resumed_from: Checkpoint?) -> Checkpointer {
  Checkpointer {
    interval,
    last_sent_count: resumed_from?.sent_count else 0,
    last_key: resumed_from?.key,
  }
}

// A merge that has no checkpoints is spared a copy of every key.
pub fn Checkpointer.note_merged(edit self, key: SortKey) {
  claim @interval == old @interval
    and @last_sent_count == old @last_sent_count
    and @last_key == old @last_key
  claim if @interval is none { @next_key == old @next_key } else { @next_key == key }

  if @interval is not none { @next_key = key }
}

// The key for a checkpoint, if enough records have been sent since the last.
pub fn Checkpointer.due_key(self, sent_count: Int) -> read SortKey? {
  interval = try @interval
  if sent_count - @last_sent_count >= interval { @next_key } else { none }
}

pub fn Checkpointer.note_sent(edit self, take place: Checkpoint) {
  @last_sent_count = place.sent_count
  @last_key = take place.key
}

// Whether `key` sorts at or before the last checkpoint's.
pub fn Checkpointer.covers(self, key: [u8]) -> Bool { @last_key is some(last) and key <= last }
