// When a report says that something happened. Its number orders those of the same moment.
pub data Stamp { at: Moment, report: Int }

pub Stamp is Ordered

// Returns the first stamp that a later report could have.
pub fn Stamp.just_after(self) -> Stamp { Stamp { at: @at, report: @report + 1 } }
