// An explanation, and a manager's reading of it and reply to it.

pub type Words = Text where it.char_count() <= 1_000, "Keep it to 1,000 characters."

// `revision` goes up with each change.
pub data Explanation { text: Words, written_at: Moment, revision: Int }

// The revision of an explanation that a manager has read, and the latest reply to it.
// `was_reply_outdated` says that the reply is to a revision before that one. Readings that were
// saved before it was kept have none.
pub data Reading { revision: Int, reply: Reply?, was_reply_outdated: Bool? = none }
pub data Reply { manager_id: Text, text: Words, written_at: Moment }

// A reply as it's read. `is_outdated` says that the explanation has changed since it was written,
// which has to be said wherever the reply is shown or mentioned.
pub data MarkedReply { reply: Reply, is_outdated: Bool }

// It has a reply, and the explanation has changed since that was written.
pub fn Reading.is_reply_outdated(self, explanation: Explanation) -> Bool {
  reply = @reply else return false
  if explanation.revision != @revision { return true }

  // An older reading has only the times to go by.
  @was_reply_outdated else (explanation.revision > 1 and explanation.written_at >= reply.written_at)
}
