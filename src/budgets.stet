// What a request may use, where the server's usual limits are too small.
import server/http

// For a route that may go through all of the largest graph.
pub const whole_graph = http.Options { memory: 1 << 30, cpu: 30s, time_limit: 120s }

// The same, for one that may be sent that graph, or a list of its accounts.
pub const upload = http.Options { ..whole_graph, max_body: 32 << 20 }

// For any other write. The store rewrites its files from time to time, and the last step of that
// counts against whichever write comes next. After a large change, it takes over the usual 250 ms.
pub const small_write = http.Options { cpu: 5s }
