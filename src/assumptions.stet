// The only two places where the relay may panic. No player can bring either about.

// At a million a second, a count would take 290,000 years to overflow.
pub fn count_one(edit count: Int) { count += 1 }

pub fn clock_has_failed() -> never { panic("the clock went backward, or has run for 142 years") }
