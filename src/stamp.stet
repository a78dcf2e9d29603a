// Every entry in the records says who made it, and when.
import server/backend { Tx }

pub data Stamp { user_id: Text, at: Moment }

// The stamp for whatever this change saves. Neither part comes from the browser.
pub fn Stamp.new(tx: Tx) -> Stamp {
  claim result.user_id == tx.user_id and result.at == tx.now

  Stamp { user_id: tx.user_id, at: tx.now }
}
