// The library's terms of use, all in minutes.

pub const first_session = 30
pub const extension = 10
pub const warning = 5
pub const daily_limit = 120

// A booked desk is held for this long after the booking starts.
pub const booking_hold = 10

// Someone who turns up at the very end of the hold can still be given the full warning.
pub const shortest_booking = booking_hold + warning

// A desk with less than this to go before a booking isn't offered to a walk-in, or for a part of
// anyone's kept minutes. They'd lose their place on the list for too little. Nor is anyone moved to
// it.
pub const shortest_gap = 15
