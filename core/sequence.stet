// Follows one source's message numbers, and decides which of its messages can be applied.

must not panic

pub type Verdict =
  | apply
  | stale               // It's a repeat, or it came late.
  | gap                 // The message before it is missing, so the source has just been excluded.
  | still_excluded      // It's the next message, but the source was excluded already.
  | gap_while_excluded  // The message before it is missing, and the source was excluded already.

pub type Sequence {
  pub readonly highest: u64? = none,
  pub readonly last_resend: u64? = none,  // The number of the latest resend that wasn't stale.
  pub readonly is_excluded: Bool = false,
}
  claim if @last_resend is some(resent) { @highest is some(highest) and resent <= highest }

// A new source has no quotes, and its first message is number 1.
pub fn Sequence.new() -> Sequence {
  claim result.highest is none and result.last_resend is none and not result.is_excluded

  Sequence {}
}

// Records a message's number, and says what to do with the message.
pub inline fn Sequence.admit(edit self, number: u64, is_resend: Bool) -> Verdict {
  spec is_new = not (old @highest is some(seen) and number <= seen)
    or (is_resend and old @highest == number and old @last_resend != number)
  spec is_next = number == (old @highest else 0) + 1

  claim (result == :stale) == not is_new
  claim (result == :apply) == (is_new and (is_resend or (is_next and not old @is_excluded)))
  claim if is_new { @highest == number } else { identical(self, old self) }
  claim if is_new { @is_excluded == (result != :apply) }
  claim if is_new and is_resend { @last_resend == number } else { @last_resend == old @last_resend }

  // A gap is reported once, and only a resend ends the exclusion.
  claim (result == :gap) == (@is_excluded and not old @is_excluded)
  claim (result == :still_excluded) == (old @is_excluded and is_next and not is_resend)
  claim if old @is_excluded and not is_resend { @is_excluded and result != :apply }

  if is_resend { return @admit_resend(number) }

  // Nearly every message is the next one from a source in good standing.
  if not @is_excluded and @highest is some(highest) and number > 0 and number - 1 == highest {
    @highest = number
    return :apply
  }

  if @highest is some(highest) and number <= highest { return :stale }
  follows = number > 0 and number - 1 == (@highest else 0)

  // Numbers are followed during an exclusion too. Otherwise a late resend could bring back quotes
  // that one of the ignored messages withdrew.
  @highest = number
  if @is_excluded {
    return if follows { :still_excluded } else { :gap_while_excluded }
  }

  @is_excluded = not follows
  if follows { :apply } else { :gap }
}

// A snapshot bears the number of the last message that it includes, so one resend may share the
// highest number.
inline fn Sequence.admit_resend(edit self, number: u64) -> Verdict {
  is_late = @highest is some(highest) and number < highest
  if is_late or @last_resend == number { return :stale }

  @highest = number
  @last_resend = number
  @is_excluded = false
  :apply
}

// Excludes the source until it resends everything, as if a message had been lost.
pub fn Sequence.exclude(edit self) {
  claim @is_excluded and @highest == old @highest and @last_resend == old @last_resend

  @is_excluded = true
}

// Ends an exclusion without a resend, for a source that's known to have missed nothing.
pub fn Sequence.readmit(edit self) {
  claim not @is_excluded and @highest == old @highest and @last_resend == old @last_resend

  @is_excluded = false
}

// Excludes the source, and forgets its numbers, so that its next message can have any.
pub fn Sequence.reset(edit self) {
  claim @is_excluded and @highest is none and @last_resend is none

  @highest = none
  @last_resend = none
  @is_excluded = true
}
