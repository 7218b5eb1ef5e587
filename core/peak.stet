// Follows how large a collection has been, to decide when it should give memory back.

must not panic

pub type Peak {
  most: Size,         // The most items that it has had room for since it was last rebuilt.
  earlier: Size = 0,  // The same for all the time before that.
}

pub fn Peak.new(room: Size = 0) -> Peak { Peak { most: room } }

// The most items that the collection has ever had room for.
pub fn Peak.highest(self) -> Size { max(@most, @earlier) }

// Call this after each removal.
pub inline fn Peak.record(edit self, size: Size) { @most = max(@most, size) }

// A collection that's had no more than `few` items never shrinks. Any other waits until three
// quarters have gone, so those removals pay for the work, however the size swings.
pub inline fn Peak.should_shrink(self, size: Size, few: Size) -> Bool {
  size <= @most / 4 and @most > few
}

// Returns the peak for the same collection, once it's been rebuilt with this much room.
pub fn Peak.restarted(self, room: Size) -> Peak { Peak { most: room, earlier: @highest() } }
