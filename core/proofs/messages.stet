// The proofs that the rules for message numbers do no harm. Nothing calls these.

part of desk

// A message with a lower number than one that has come is ignored, so it can't undo that one.
pub fn late_message_undoes_nothing(desk: Desk, message: Message) -> ProofOnly<Bool> {
  require 0 <= message.source < desk.source_count()
  require desk.sources[message.source].sequence.highest is some(seen) and message.number < seen
  claim result

  var later = copy desk
  outcome = later.receive(message)
  proof_only(outcome == :stale and identical(later, desk))
}

// A new message other than a resend shuts out all else with its number, but not the snapshot that
// ends with it.
pub fn message_leaves_its_snapshot_open(desk: Desk, message: Message) -> ProofOnly<Bool> {
  require 0 <= message.source < desk.source_count() and message.event is not :resend(_)
  claim result

  var later = copy desk
  outcome = later.receive(message)
  proof_only(
    outcome == :stale or every other: Message {
      if other.source == message.source and other.number == message.number {
        later.is_stale(other) == (other.event is not :resend(_))
      }
    }
  )
}

// That snapshot leaves its source in good standing with just its quotes, if they're in range.
pub fn snapshot_restores_source(desk: Desk, snapshot: Message) -> ProofOnly<Bool> {
  require 0 <= snapshot.source < desk.source_count()
  claim result

  var later = copy desk
  _ = later.receive(snapshot)

  spec source = snapshot.source
  proof_only(
    if is_first_resend_of_latest(desk.sources[source].sequence, snapshot)
        and is_in_range(snapshot.event, desk.route_count()) {
      not later.is_excluded(source) and every id: u64 {
        later.live_quote(source, id) == quote_after(snapshot.event, id, none)
      }
    }
  )
}
