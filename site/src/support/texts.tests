// Texts that several tests write or look for.

// The sample's message, a longer one, and one that's full of punctuation.
pub const loved = "You are loved, more than you know."
pub const greeting = "Happy 60th birthday, with all our love from Zoë and Tom"
pub const dear_nan = "Dear Nan — “best cook” in town; 100% true… xx"

// The notice for a slider that's covered.
pub const blocked = "The cloth above is in the way. Open it further, if it will go."
