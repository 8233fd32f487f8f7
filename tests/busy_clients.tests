// Runs clients that have many calls under way, at servers that fail and ask them to stay away.
import polite { Attempt, Budget, Policy, audit }
import random { Rng }
import ./helpers { at_ms, sent }

type Manners = polite | deaf | spendthrift
data Call { name: Text, server: Text, due: Int, tries: Int = 0 }

type Client {
  manners: Manners,
  budget: Budget,
  log: List<Attempt> = [],
  firsts: List<Int> = [],  // These two are when it sent each, in milliseconds.
  retries: List<Int> = [],
  lapses: List<Text> = [],  // The attempts that it knew it shouldn't send.
}

fn Client.is_welcome(self, server: Str, now: Int) -> Bool {
  not @log.any(made => {
    made.server == server
      and made.retry_after is some(pause)
      and made.end <= at_ms(now) < made.end + pause
  })
}

fn Client.can_afford_retry(self, now: Int) -> Bool {
  since = now - @budget.window.ms()
  extra = @retries.count(time => time > since) + 1 - @budget.min_retries
  extra * 100 <= @firsts.count(time => time > since) * @budget.percent
}

// Sends the call if it's due. Returns what's left to do, which may be to try another server.
fn Client.advance(edit self, edit rng: Rng, call: Call, now: Int) -> Call? {
  if now < call.due { return call }
  is_welcome = @is_welcome(call.server, now)
  is_affordable = call.tries == 0 or @can_afford_retry(now)
  if not is_welcome and @manners != :deaf { return call }
  if not is_affordable and @manners != :spendthrift { return none }

  id = "{@manners.name}, {call.name}, try {call.tries}"
  end = now + 1 + now * 3 % 4  // Those sent together end together, so they keep their order.
  @log.push(Attempt {
    ..sent(id, call.name, now, end),
    client: @manners.name,
    server: call.server,
    retry_after: if rng.below(4) == 0 { rng.below(20) * 1ms } else { none },
  })

  if call.tries == 0 { @firsts.push(now) } else { @retries.push(now) }
  if not (is_welcome and is_affordable) { @lapses.push(id) }
  if call.tries == 2 { return none }
  Call { ..call, server: "s{rng.below(2)}", due: end + (5 << call.tries), tries: call.tries + 1 }
}

fn run(edit rng: Rng, manners: Manners, budget: Budget) -> Client {
  var client = Client { manners, budget }
  var calls =
    List.filled_by(20, n => Call { name: "get {n}", server: "s{n % 2}", due: rng.below(80) })
  for now in 0..200 {
    calls.sort_by_int(call => call.tries)  // A first attempt pays for retries at its own instant.
    calls = calls.filter_map(call => client.advance(edit rng, call, now))
  }

  client
}

test "a client is accused of just what it knew it shouldn't send" (seed: Int) {
  var rng = random.new(seed)
  budget = Budget {
    percent: rng.below(101),
    min_retries: rng.below(4),
    window: (1 + rng.below(60)) * 1ms,
  }

  clients = Manners.all.map(manners => run(edit rng, manners, budget))
  policy = Policy { layer: "app", max_attempts: 3, first_wait: 5ms, budget }
  report = audit(clients.flat_map(client => client.log), [policy])
  expect report.violations.all(found => found.client != "polite")
  for client in clients {
    name = client.manners.name
    accused = report.violations.filter(found => found.client == name).map(found => found.attempt)
    expect accused == client.lapses
    expect report.clients.filter(v => v.client == name).map(v => (v.retries, v.is_polite()))
      == [(client.retries.size, client.lapses.is_empty())]
  }
}
