// How far ahead of the clock a reading or a table may be dated.

// Clocks that are right still differ a little, and a check takes the time only as it starts. So
// it lets a time be this far ahead, though that can hide a core's heat for as long.
const harmless_skew = 1m

const max_skew = 5m

// Such a time comes from a wrong clock. Trusting it would hold back every reading until then.
pub fn is_far_ahead(moment: Moment, now: Moment) -> Bool {
  claim result == (moment > now + 5m)

  moment > now + max_skew
}

// Whether the time is too far ahead to be right, and yet near enough for the daemon to believe it.
pub fn is_misleading(moment: Moment, now: Moment) -> Bool {
  moment > now + harmless_skew and not is_far_ahead(moment, now)
}
