import polite { Attempt, Lockstep, Options, Span, audit }
import random
import ./helpers { at_ms, lenient_layers, payment_layers, tried, under }

// One call, with an attempt at each of these times.
fn calling(client: Str, starts: [Int], operation: Str = "get") -> List<Attempt> {
  List.filled_by(starts.size, index => Attempt {
    ..tried("{client}-{operation}-{index}", starts[index], starts[index]),
    client,
    operation,
  })
}

fn groups(calls: [List<Attempt>], options: Options = Options {}) -> List<Lockstep> {
  audit(calls.flat_map(call => call), lenient_layers, options).in_step
}

fn group(clients: [Str], waves: [Int]) -> Lockstep {
  Lockstep { layer: "app", clients: clients.map(client => Text(client)), waves: waves.map(at_ms) }
}

test "clients that keep retrying together are one group" {
  calls = [
    calling("cy", [0, 105, 301, 700]),
    calling("ann", [0, 100, 300, 710]),
    calling("bo", [2, 110, 304, 702]),
    calling("di", [0, 60, 250, 500]),
  ]

  expect groups(calls) == [group(["ann", "bo", "cy"], [100, 300, 700])]
  expect groups(calls, Options { step_clients: 4 }) == []
  expect groups(calls, Options { step_window: 4ms, step_clients: 2 }).size == 1
}

test "they needn't be on the same retry" {
  calls = [
    calling("a", [0, 50, 500, 900]),
    calling("b", [99, 500, 900]),
    calling("c", [400, 500, 900]),
  ]
  expect groups(calls) == [group(["a", "b", "c"], [500, 900])]
}

test "starting together and one wave of retries aren't enough" {
  expect groups([
    calling("a", [0, 100, 200]),
    calling("b", [0, 100, 250]),
    calling("c", [0, 100, 300]),
  ]) == []
  expect groups(["a", "b", "c"].map(client => calling(client, [0, 100, 101, 102]))) == []
}

test "one client's calls aren't a group, and nor are clients in different layers" {
  expect groups(["x", "y", "z"].map(operation => calling("ann", [0, 100, 300], operation))) == []
  expect groups(["app", "api", "db"].map(layer => {
    calling(layer, [0, 100, 300]).map(attempt => Attempt { ..attempt, layer })
  })) == []
}

test "those who are left of a herd are a smaller group" {
  calls = ["a", "b", "c"].map(client => calling(client, [0, 100, 300, 700]))
  expect groups(calls + [calling("d", [0, 100, 300])])
    == [group(["a", "b", "c", "d"], [100, 300]), group(["a", "b", "c"], [300, 700])]
}

// One call for a parent, whose attempts are made by these clients at 0, 100, 200 ms and so on.
fn taking_turns(parent: Str, clients: [Str]) -> List<Attempt> {
  List.filled_by(clients.size, index => Attempt {
    ..under(parent, "app", tried("{parent}-{index}", index * 100, index * 100)),
    client: clients[index],
  })
}

test "clients that take over calls aren't blamed for the retries before theirs" {
  expect groups([
    taking_turns("p", ["a", "a", "x"]),
    taking_turns("q", ["b", "b", "y"]),
    taking_turns("r", ["c", "c", "z"]),
  ]) == []
}

test "clients that take turns at calls are in step in their own waves" {
  expect groups([
    taking_turns("p", ["a", "a", "x", "a", "x"]),
    taking_turns("q", ["b", "b", "y", "b", "y"]),
    taking_turns("r", ["c", "c", "z", "c", "z"]),
  ]) == [group(["a", "b", "c"], [100, 300]), group(["x", "y", "z"], [200, 400])]
}

// Everyone fails at once, and then waits for up to 100, 200 and 400 ms.
fn crowd(size: Size, seed: Int) -> List<List<Attempt>> {
  var rng = random.new(seed)
  List.filled_by(size, number => {
    first = rng.below(101)
    second = first + rng.below(201)
    calling("crowd{number}", [0, first, second, second + rng.below(401)])
  })
}

test "a crowd with full jitter isn't in step" { expect groups(crowd(1000, each(1..=5))) == [] }

test "a small herd is found inside that crowd" {
  names = List.filled_by(20, number => "herd{number}")
  found = groups(crowd(1000, each(1..=5)) + names.map(name => calling(name, [0, 50, 150, 350])))
  expect not found.is_empty()
  expect found.all(herd => herd.clients.size <= 30 and names.all(name => herd.clients.has(name)))
}

// Clients that retry together at `wave`, and then one by one, starting at `apart`.
fn scattering(count: Size, wave: Int, apart: Int) -> List<List<Attempt>> {
  List.filled_by(count, n => calling("left{wave}-{n}", [0, wave, apart + 50 * n]))
}

test "a few who leave a crowd together have to stay together twice more" {
  crowds = scattering(7, 100, 400) + scattering(7, 200, 800)
  late = scattering(7, 300, 1200)
  lucky = ["a", "b", "c"].map(client => calling(client, [0, 100, 200, 300]))
  expect groups(crowds + lucky) == []
  steady = ["a", "b", "c"].map(client => calling(client, [0, 100, 200, 300, 2000]))
  expect groups(crowds + late + steady) == [group(["a", "b", "c"], [100, 200, 300, 2000])]
}

test "a small group is at least half of those who went on, however many stopped" {
  herd = ["a", "b", "c"].map(client => calling(client, [0, 100, 300]))
  stopped = List.filled_by(7, n => calling("stopped{n}", [0, 100]))
  expect groups(herd + stopped + scattering(3, 100, 1000)) == [group(["a", "b", "c"], [100, 300])]
  expect groups(herd + stopped + scattering(4, 100, 1000)) == []
}

test "twice the usual number who leave a crowd only have to stay together once more" {
  names = ["a", "b", "c", "d", "e", "f"]
  herd = names.map(client => calling(client, [0, 100, 200, 300]))
  crowds = scattering(7, 100, 1000) + scattering(7, 200, 2000)
  expect groups(crowds + herd) == [group(names, [100, 200, 300])]
  expect groups(crowds + herd[..5]) == []
}

test "a client's separate calls don't add up to two waves" {
  expect groups(["a", "b", "c"].flat_map(client => {
    calls: List<List<Attempt>> = [calling(client, [0, 100]), calling(client, [200, 300], "put")]
    calls
  })) == []
}

// Each of these clients has one call, with an attempt at each of the times.
fn herd_of(names: [Text], starts: [Int]) -> List<List<Attempt>> {
  names.map(name => calling(name, starts))
}

fn named(prefix: Str, count: Size) -> List<Text> {
  List.filled_by(count, n => "{prefix}{n.zero_pad(3)}")
}

test "three herds that share their first wave are three groups" {
  herds = [(named("a", 100), 200), (named("b", 100), 250), (named("c", 100), 300)]
  expect groups(herds.flat_map(((names, last)) => herd_of(names, [0, 100, last])))
    == herds.map(((names, last)) => group(names, [100, last]))[..]
}

test "groups of one size are in the order of their first waves, and then of their layers' names" {
  herds = [
    ("app", herd_of(["a", "b", "c"], [1000, 1100, 1300])),
    ("api", herd_of(["d", "e", "f"], [1000, 1100, 1300])),
    ("pay", herd_of(["x", "y", "z"], [0, 100, 300])),
  ]

  log = herds.flat_map(((layer, calls)) => {
    calls.flat_map(call => call.map(attempt => Attempt { ..attempt, layer }))
  })

  report = audit(log, payment_layers)
  expect report.violations == []
  expect report.in_step.map(herd => herd.layer) == ["pay", "api", "app"]
}

test "a group of 20 clients only needs a quarter of those who went on" {
  herd = herd_of(named("herd", 20), [0, 100, 200])
  expect groups(herd + scattering(60, 100, 300)) == [group(named("herd", 20), [100, 200])]
  expect groups(herd + scattering(61, 100, 300)) == []
  expect groups(herd[..19] + scattering(20, 100, 300)) == []
}

fn busy_client(starts: [Int]) -> List<List<Attempt>> {
  List.filled_by(150, n => calling("busy", starts, "get{n}"))
}

test "a group needs its share of the clients, however many calls one of them has" {
  few = busy_client([0, 50, 150]) + herd_of(["x", "y"], [0, 50, 150])
  expect groups(few + scattering(4, 50, 300)) == []
  expect groups(few + scattering(3, 50, 300)) == [group(["busy", "x", "y"], [50, 150])]
}

test "it needs its share of the calls too" {
  expect groups(busy_client([0, 50, 900]) + herd_of(["x", "y", "z"], [0, 50, 150])) == []
}

// The same crowd, with three attempts a call.
fn brief_crowd(size: Size, seed: Int) -> List<List<Attempt>> {
  crowd(size, seed).map(call => copy call[..3])
}

test "a herd of 200 is found among 5,000 clients with full jitter" {
  set_time_limit(120s)
  names = named("herd", 200)
  found = groups(brief_crowd(5000, each(1..=20)) + herd_of(names, [0, 50, 150]))
  expect found.size == 1 and found[0].clients.size <= 250
  expect names.all(name => found[0].clients.has(name))
}

test "one busy client doesn't get clients with full jitter named with it" {
  expect groups(brief_crowd(1000, each(1..=20)) + busy_client([0, 50, 150])) == []
}

type Client = a | b | c | d
type Wait = Int where 0 <= it <= 3

test "every client in a group really retried in each of its waves" (
  drawn: List<(Client, Wait, Wait, Wait)>,
) {
  calls = List.filled_by(drawn.size, number => {
    (client, x, y, z) = drawn[number]
    calling(client.name, [0, 6 * x, 6 * (x + y), 6 * (x + y + z)], "get{number}")
  })

  for found in groups(calls, Options { step_clients: 2 }) {
    expect Set.of(found.waves).size >= 2 and Set.of(found.clients).size >= 2
    for client in found.clients {
      for wave in found.waves {
        expect calls.any(call => call[1..].any(retry => {
          retry.client == client and wave <= retry.start <= wave + 10ms
        }))
      }
    }
  }
}

type CallCount = Int where 0 <= it <= 30
type Window = Int where 0 <= it <= 12
type Fewest = Int where 2 <= it <= 4

// Calls in three layers, for original requests and for parents, which sometimes change hands. Most
// keep to one beat, so groups are common.
fn busy_calls(count: Size, seed: Int) -> List<List<Attempt>> {
  var rng = random.new(seed)
  List.filled_by(count, number => {
    layer = lenient_layers[rng.below(2) * rng.below(3)].layer
    parent = if rng.below(3) == 0 { none } else { some("{rng.below(count)}.0") }
    var client = rng.below(8), start = rng.below(2) * 20
    List.filled_by(1 + rng.below(6), index => {
      if parent is not none and rng.below(4) == 0 { client = rng.below(8) }
      start += if rng.below(4) == 0 { rng.below(25) } else { 20 }
      Attempt {
        ..tried("{number}.{index}", start, start),
        parent,
        layer,
        client: "c{client}",
        operation: "get{number}",
      }
    })
  })
}

// Whether each wave has a retry of its own, so that one in two windows doesn't count twice.
fn has_retry_for_each(starts: [Moment], waves: [Moment], window: Span) -> Bool {
  var left = starts.sorted()
  for wave in waves {
    at = left.find_where(start => wave <= start <= wave + window) else return false
    left.remove_range(0, at + 1)
  }

  true
}

test "that holds in every layer, for any options, and when calls change hands" (
  count: CallCount,
  seed: Int,
  window_ms: Window,
  step_clients: Fewest,
) {
  calls = busy_calls(count, seed)
  retries = calls.flat_map(call => copy call[1..])
  step_window = window_ms * 1ms
  found = groups(calls, Options { step_window, step_clients })
  expect found.map(herd => -herd.clients.size).is_sorted()
  for herd in found {
    expect Set.of(herd.clients).size == herd.clients.size and herd.clients.size >= step_clients
    expect Set.of(herd.waves).size == herd.waves.size and herd.waves.is_sorted()
    for client in herd.clients {
      own = retries.filter(retry => retry.layer == herd.layer and retry.client == client)
      expect has_retry_for_each(own.map(retry => retry.start), herd.waves, step_window)
    }
  }
}

// Some clients, which may be in other cohorts too. They all retry at 100 ms, and then go on to a
// later wave together, unless `next` is 0.
data Cohort {
  first_client: FirstClient,
  clients: CohortSize,
  calls_each: CallsEach,
  next: NextWave,
}

type FirstClient = Int where 0 <= it <= 90
type CohortSize = Int where 1 <= it <= 25
type CallsEach = Int where 1 <= it <= 4
type NextWave = Int where 0 <= it <= 5
type Cohorts = List<Cohort> where it.size <= 8

fn clients_of(calls: [List<Attempt>]) -> List<Text> {
  Set.of(calls.map(call => call[0].client)).keys().sorted()
}

test "those who stay together are a group just when they have their share of calls and clients" (
  cohorts: Cohorts,
  step_clients: Fewest,
) {
  var calls = List<List<Attempt>>()
  for cohort in cohorts {
    starts: List<Int> = if cohort.next == 0 { [0, 100] } else { [0, 100, 100 + 50 * cohort.next] }
    for n in 0..cohort.clients * cohort.calls_each {
      calls.push(calling("c{cohort.first_client + n % cohort.clients}", starts, "get{calls.size}"))
    }
  }

  went_on = calls.filter(call => call.size == 3)
  var expected = Map<List<Text>, List<Moment>>()
  for wave, stayed in went_on.group_by(call => call[2].start) {
    clients = clients_of(stayed)
    share =
      min(F64(stayed.size) / F64(went_on.size), F64(clients.size) / F64(clients_of(went_on).size))

    if clients.size >= step_clients and share >= (if clients.size < 20 { 0.5 } else { 0.25 }) {
      expected.get_or_insert(clients, [at_ms(100)]).push(wave)
    }
  }

  found = groups(calls, Options { step_clients })
  expect found.size == expected.size
  for herd in found { expect expected.get(herd.clients)?.sorted() == herd.waves }
}
