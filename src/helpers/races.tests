// Two calls that arrive at about the same moment.
import tasks
import server/scenarios { Call, Reply, wait }

// Sends both calls, with the server's tasks in many orders. A negative head start is the second's.
pub fn race(first: Call, second: Call, head_start: Duration) -> (Reply, Reply) {
  replies = simulate(only: [], () => tasks.map_index(2, turn => {
    wait(max(0s, if turn == 0 { -head_start } else { head_start }))
    if turn == 0 { first.send() } else { second.send() }
  }))

  (replies[0], replies[1])
}
