import server/http

pub const max_request = 65_536

// For the routes that may hand over every upcoming meeting at once.
pub const for_handover = http.Options { cpu: 10s, memory: 512 << 20 }

// A plan has to fit in `max_request` without its defaults, but is returned with them. They add up
// to 33 bytes to a territory, which takes at least 23.
pub const for_plan = http.Options { ..for_handover, max_body: 3 * max_request }

// For the routes that may have to find the owner of every company.
pub const for_rivals = http.Options { cpu: 10s, memory: 512 << 20 }

// A change of plan's report is kept for its repeats. One on 10,000 meetings can take 32 MB.
pub const max_report = 40 << 20

// The bytes that a handover has for saving every upcoming meeting again. The quotas of meetings and
// reschedulings in booking.stet are chosen to fit.
const max_rewritten_meetings = 64 << 20

// One change saves both those meetings and the report on them.
pub const max_change = max_rewritten_meetings + max_report
