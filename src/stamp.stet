// When a report says that something happened. Its number orders those of the same moment.
pub data Stamp { at: Moment, report: Int }

pub Stamp is Ordered
