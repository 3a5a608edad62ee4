// How long a rejection stops an owner from asking for the same thing.
import time { Date }
import ./pay { Status }

// Something that a challenge asked for in vain, since the entry last changed. An early rejection
// was made before its day.
pub data Rejection { claimed: Status, is_early: Bool }

// An early one can't have known what would happen on its day, so it lapses when that comes.
pub fn Rejection.stands(self, day: Date, today: Date) -> Bool { not @is_early or today < day }
