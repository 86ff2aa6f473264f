// The times that README.md promises, in ticks, for the claims to check the code against. They share
// no constant with it, so that one slip can't change both, and code can't call a spec function.

pub spec fn ticks_in(seconds: Int) -> Int { 60 * seconds }

pub spec fn count_in() -> Int { ticks_in(3) }
pub spec fn longest_take() -> Int { ticks_in(30) }

// How long a scene lasts if it has neither Seconds nor a recording.
pub spec fn unrecorded_scene() -> Int { ticks_in(5) }

// In a show, a scene has two seconds of title and one of rising lamps before it, and a fade after.
pub spec fn lead_in() -> Int { ticks_in(2 + 1) }
pub spec fn fade() -> Int { ticks_in(1) }
