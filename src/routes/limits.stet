import server/http

// For the routes that may hand over every upcoming meeting at once.
pub const for_handover = http.Options { cpu: 10s, memory: 512 << 20 }

// For the routes that may have to find the owner of every company.
pub const for_rivals = http.Options { cpu: 10s, memory: 512 << 20 }
