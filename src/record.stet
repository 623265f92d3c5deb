// A record, as the merge sees it.
import ./sort_key { SortKey }

// `text` is the record's JSON, exactly as it was sent.
pub data Record { key: SortKey, text: Text }
