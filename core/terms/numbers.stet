// The terms for message numbers: which messages count, and what they do to a source's standing.

part of desk

// What `receive` and `receive_timed` both do, which is all but the quotes that a message stores.
spec fn follows_message_rules(
  before: Desk,
  after: Desk,
  message: Message,
  outcome: Outcome,
) -> Bool {
  before.is_outcome_of(message, outcome)
    and differ_only_in(before, after, message.source)
    and if outcome == :stale {
      identical(after, before)
    } else {
      is_recorded(before, after, message) and has_standing_after(before, after, message, outcome)
    }
}

// The next message from a source in good standing is applied, and so is any resend that isn't
// stale, unless a quote is out of range.
spec fn Desk.is_outcome_of(self, message: Message, outcome: Outcome) -> Bool {
  source = @sources.get(message.source) else return false
  is_resend = message.event is :resend(_)
  if @is_stale(message) { return outcome == :stale }
  if not is_resend and source.sequence.is_excluded { return outcome == :awaiting_resend }
  if not is_resend and not @is_next(message) { return outcome == :excluded(:gap) }
  if is_in_range(message.event, @route_count()) { return outcome == :applied }
  outcome is :excluded(reason) and reason != :gap
}

// A new message's number is used up, and its source's silence starts again. Only a resend uses up a
// number for resends, and it does so even if it's refused.
spec fn is_recorded(before: Desk, after: Desk, message: Message) -> Bool {
  was = before.sources.get(message.source) else return false
  source = after.sources.get(message.source) else return false
  source.sequence.highest == message.number
    and source.sequence.last_resend
      == (if message.event is :resend(_) { some(message.number) } else { was.sequence.last_resend })
    and source.silent_since == after.time
}

// A new message that isn't applied leaves its source excluded, and one that's ignored changes no
// ladder. After any but the next heartbeat, there's no disconnect left to undo.
spec fn has_standing_after(before: Desk, after: Desk, message: Message, outcome: Outcome) -> Bool {
  source = after.sources.get(message.source) else return false
  source.sequence.is_excluded == (outcome != :applied)
    and (outcome == :applied or has_nothing(source.live.quotes.contents()))
    and (outcome != :awaiting_resend or identical(after.books, before.books))
    and if message.event is :heartbeat and before.is_next(message) {
      keeps_parked(before, after, message.source)
    } else {
      not after.is_parked(message.source)
    }
}

spec fn Desk.is_next(self, message: Message) -> Bool {
  source = @sources.get(message.source) else return false
  message.number == (source.sequence.highest else 0) + 1
}

// The message's number is no higher than the highest seen from its source, and it isn't the first
// resend with that highest number.
spec fn Desk.is_stale(self, message: Message) -> Bool {
  source = @sources.get(message.source) else return false
  source.sequence.highest is some(highest)
    and message.number <= highest
    and not is_first_resend_of_latest(source.sequence, message)
}

spec fn is_first_resend_of_latest(sequence: Sequence, message: Message) -> Bool {
  message.event is :resend(_)
    and sequence.highest == message.number
    and sequence.last_resend != message.number
}

// Every message that was stale still is.
spec fn keeps_stale(before: Desk, after: Desk) -> Bool {
  every message: Message {
    if before.is_stale(message) { after.is_stale(message) }
  }
}

spec fn has_same_numbers(before: Source, after: Source) -> Bool {
  after.sequence.highest == before.sequence.highest
    and after.sequence.last_resend == before.sequence.last_resend
}
