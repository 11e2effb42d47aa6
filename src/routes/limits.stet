import server/http

// For the routes that may hand over every upcoming meeting at once.
pub const for_handover = http.Options { cpu: 10s, memory: 512 << 20 }

// For the routes that may have to find the owner of every company.
pub const for_rivals = http.Options { cpu: 10s, memory: 512 << 20 }

// A change of plan's report is kept for its repeats. One on 10,000 meetings can take 32 MB.
pub const max_report = 40 << 20

// That report is saved in the same change as the meetings that it's about.
pub const max_change = (64 << 20) + max_report
