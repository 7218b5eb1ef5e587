// Decides when a collection has lost enough of its items that it should give memory back.

must not panic

// The most items that a collection has had room for since it last shrank.
pub type Peak { most: Size }

pub fn Peak.new(room: Size = 0) -> Peak { Peak { most: room } }

// Call this after each removal, and shrink the collection if it returns true. It never does for one
// that's had no more than `few` items. Otherwise it waits until three quarters have gone, so those
// removals pay for the work, however the size swings.
pub inline fn Peak.should_shrink(edit self, size: Size, few: Size) -> Bool {
  @most = max(@most, size)
  if size > @most / 4 or @most <= few { return false }
  @most = size
  true
}
