// Works out which attempts each client made. A client is one name in one layer.
import ./attempts { Attempt }
import ./input { numbers_layers }
import ./policies { Policy }
import ./terms { policy_of, same_client }

// Its attempts are positions in the log, and are in the log's order.
pub data Client { layer: Size, attempts: List<Size> }

// The clients are in the order that they first appear.
pub fn group(log: [Attempt], layers: [Size]) -> List<Client> {
  proved require numbers_layers(log, layers)
  claim is_split(log, result)
  claim every client in result {
    every at in client.attempts { client.layer == layers[at] }
  }

  var clients = List<Client>(), by_name = Map<(Size, Str), Size>()
  for at, attempt in log {
    invariant every index, client in clients {
      client.attempts.size > 0
        and client.attempts.all_distinct(i => i)
        and every i in client.attempts {
          i < at
            and client.layer == layers[i]
            and by_name.get((layers[i], log[i].client[..])) == index
        }
    }

    invariant every name, index in by_name {
      index < clients.size
        and name.0 == clients[index].layer
        and name.1 == log[clients[index].attempts[0]].client
    }

    invariant every i in 0..at {
      by_name.get((layers[i], log[i].client[..])) is some(index) and clients[index].attempts.has(i)
    }

    index = by_name.get_or_insert((layers[at], attempt.client[..]), clients.size)
    if index == clients.size {
      clients.push(Client { layer: layers[at], attempts: [at] })
    } else {
      clients[index].attempts.push(at)
    }
  }

  clients
}

// Each client in the log is listed once, with just its own attempts.
pub spec fn is_split(log: [Attempt], clients: [Client]) -> Bool {
  (every at in 0..log.size {
    any client in clients { client.attempts.has(at) }
  })
    and (every client in clients { is_whole_client(log, client.attempts) })
    and every k in 0..clients.size {
      every j in 0..k {
        not same_client(log, clients[j].attempts[0], clients[k].attempts[0])
      }
    }
}

pub spec fn is_whole_client(log: [Attempt], attempts: [Size]) -> Bool {
  attempts.size > 0 and attempts.all_distinct(at => at) and every a in attempts {
    a < log.size and every b in 0..log.size { attempts.has(b) == same_client(log, a, b) }
  }
}

pub spec fn has_policies(log: [Attempt], declared: [Policy], clients: [Client]) -> Bool {
  every client in clients {
    client.layer < declared.size and every at in client.attempts {
      at < log.size and policy_of(declared, log[at]) == declared[client.layer]
    }
  }
}
