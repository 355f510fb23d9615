// Makes requests overlap.
import tasks
import server/scenarios { Reply, set_peer, wait }
import ./crew { admin, hire }
import ./sending { send }

// Sends the edits at once, each from its own artist, and returns their statuses in rising order.
pub fn send_at_once(changes: [Str]) -> List<Int> {
  artists = List.filled_by(changes.size, at => hire("artist{at}", :artist))
  tasks.map_index(changes.size, at => Int(send(artists[at], changes[at]).status())).sorted()
}

// The reads leave the server some open connections, so that no request has to wait for a new one.
pub fn slow_down_database() {
  set_peer("sql", :slow(20ms))
  _ = tasks.map_index(12, _ => admin().get("/sets/1"))
}

pub data Race { first: Reply, second: Reply, was_first_late: Bool }

// Starts two requests, one of them `lag` after the other. The test runs once for each order. Slow
// the database down first, or the earlier request will have ended before the later one starts.
pub fn race(
  lag: Duration = 30ms,
  first: concurrent fn() -> Reply,
  second: concurrent fn() -> Reply,
) -> Race {
  late = each(0, 1)
  replies = tasks.map_index(2, at => {
    if at == late { wait(lag) }
    if at == 0 { first() } else { second() }
  })

  Race { first: replies[0], second: replies[1], was_first_late: late == 0 }
}
