// What a request may use, where the server's usual limits are too small.
import server/http

// For a route that may go through all of the largest graph.
pub const whole_graph = http.Options { memory: 1 << 30, cpu: 30s, time_limit: 120s }

// The same, for one that may be sent that graph.
pub const upload = http.Options { ..whole_graph, max_body: 32 << 20 }
