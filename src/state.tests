// Rows as an older release saved them.

const noon = Moment.epoch() + 12h

test "an older reply is outdated if its explanation has changed since, read or not" {
  (revision, written_at, revision_read, is_outdated) = each(
    (1, noon - 1h, 1, false),
    (1, noon + 1h, 1, false),  // The clock was set back before the reply.
    (2, noon - 1h, 2, false),
    (2, noon - 1h, 1, true),  // The clock was set back before the change.
    (2, noon + 1h, 1, true),
    (2, noon + 1h, 2, true),
    (2, noon, 2, true),
  )
  reply = Reply { manager_id: "meg", text: "That's excused", written_at: noon }
  explanation = Explanation { text: "A film", written_at, revision }
  expect Reading { revision: revision_read, reply }.is_reply_outdated(explanation) == is_outdated
  expect not Reading { revision: revision_read, reply: none }.is_reply_outdated(explanation)
}
