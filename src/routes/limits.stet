import server/http

// For the routes that may hand over every upcoming meeting at once.
pub const for_handover = http.Options { cpu: 10s, memory: 512 << 20 }
