// Works out which attempts each client made. A client is one name in one layer.
import ./attempts { Attempt }

// Its attempts are positions in the log, and are in the log's order.
pub data Client { layer: Size, attempts: List<Size> }

// The clients are in the order that they first appear.
pub fn group(log: [Attempt], layers: [Size]) -> List<Client> {
  var clients = List<Client>(), by_name = Map<(Size, Str), Size>()
  for at, attempt in log {
    index = by_name.get_or_insert((layers[at], attempt.client[..]), clients.size)
    if index == clients.size {
      clients.push(Client { layer: layers[at], attempts: [at] })
    } else {
      clients[index].attempts.push(at)
    }
  }

  clients
}

// Sorts by start, then by end, and then by place in the log.
pub fn in_order(log: [Attempt], attempts: [Size]) -> List<Size> {
  attempts.sorted_by(at => (log[at].start, log[at].end, at))
}
