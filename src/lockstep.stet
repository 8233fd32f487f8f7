// Finds groups of clients that retry in step.
//
// One wave of retries shows nothing, since an outage hits everyone at once. What matters is whether
// those in a wave scatter before their next retry, as jitter should make them, or stay together.
import ./attempts { Attempt }
import ./operations { Operation }
import ./policies { Policy, Span }
import ./terms { retry_of }
import ./waves { is_in_wave }

part proofs/lockstep

pub type GroupSize = Int where it >= 2

// Each of the clients started a retry within the window that follows each of these times.
pub data Lockstep { layer: Text, clients: List<Text>, waves: List<Moment> }
  where clients.size >= 2 and waves.size >= 2

// Returns the largest groups first.
pub fn find(
  log: [Attempt],
  grouped: [Operation],
  declared: [Policy],
  window: Span,
  min_clients: GroupSize,
) -> List<Lockstep> {
  proved require operations.is_grouped(log, grouped),
    operations.has_policies(log, declared, grouped)
  claim every group in result { is_in_step(log, window, min_clients, group) }

  var calls_by_layer = List.filled(declared.size, List<[Size]>())
  for operation in grouped {
    invariant every layer, calls in calls_by_layer {
      are_retries(log, declared[layer].layer, calls)
    }

    for call in operation.calls {
      prove every k in 0..call.size { retry_of(log, call[k]) == k } by {
        operations.position_is_retry(log, call, k)
      }

      prove every at in call[1..] { is_retry(log, declared[operation.layer].layer, at) }
      calls_by_layer[operation.layer].push(call[1..])
    }
  }

  var groups = List<Lockstep>()
  for layer, calls in calls_by_layer {
    invariant every group in groups { is_in_step(log, window, min_clients, group) }

    retries = retries_of(log, calls, window)
    for clients, starts in find_herds(retries, min_clients) {
      herd = Lockstep {
        layer: declared[layer].layer,
        clients: clients.map(client => Text(client)),
        waves: starts.keys().sorted(),
      }

      proof herd_is_in_step(log, calls, window, min_clients, retries, herd)
      groups.push(herd)
    }
  }

  groups.sort_by(group => (-group.clients.size, group.waves[0], group.layer, group.clients))
  groups
}

// A client's first retry of a call in some wave. If it has one in a later wave, that's next in the
// list.
type Retry { client: Str, wave: Moment, has_next: Bool, at: ProofOnly<Size> }

// Each call is given without its first attempt.
fn retries_of(log: [Attempt], calls: [[Size]], window: Span) -> List<Retry> {
  claim are_chained(result) and are_from(log, calls, window, result)
  claim every a in result {
    every b in result {
      if log[a.at].start == log[b.at].start { a.wave == b.wave }
    }
  }

  var times = List<Moment>()
  for number, call in calls {
    invariant every i in 0..number {
      every at in calls[i] { at < log.size and times.has(log[at].start) }
    }

    for k, at in call {
      invariant every i in 0..number {
        every other in calls[i] { other < log.size and times.has(log[other].start) }
      }

      invariant every j in 0..k { call[j] < log.size and times.has(log[call[j]].start) }

      times.push(log[at].start)
    }
  }

  times.sort_by_int(time => time.micros())
  starts = waves.starts(times, window)

  var retries = List<Retry>(), by_client = List<Size>()
  for call in calls {
    invariant are_chained(retries) and are_from(log, calls, window, retries)
    invariant every retry in retries { is_wave_of(times, starts, log[retry.at].start, retry.wave) }

    // A call can change hands, and a client only answers for the retries that it made.
    by_client.clear()
    by_client.extend(call)
    by_client.sort_by(at => log[at].client[..])

    call_begins = retries.size
    for at in by_client {
      invariant are_chained(retries) and are_from(log, calls, window, retries)
      invariant every retry in retries {
        is_wave_of(times, starts, log[retry.at].start, retry.wave)
      }

      wave = starts[times.partition_point(time => time < log[at].start)]
      prove call.has(at) and times.has(log[at].start)
      prove is_wave_of(times, starts, log[at].start, wave)
      prove is_in_wave(log[at].start, wave, window)
      if retries.size > call_begins and retries[retries.size - 1].client == log[at].client {
        edit previous = retries[retries.size - 1]
        if previous.wave == wave { continue }
        previous.has_next = true
      }

      retries.push(Retry { client: log[at].client, wave, has_next: false, at: proof_only(at) })
    }
  }

  retries
}

// Calls that have been in all of these waves together. Each member is a call's latest retry.
type Pack { members: List<Size>, waves: List<Moment>, just_left_crowd: Bool = false }

// Returns each herd's clients, in order, and the waves that they shared.
//
// Those who stay together but aren't yet a herd are followed further, as a pack of their own. Such
// a pack loses half of its calls or its clients at least every other wave, so the search is short.
fn find_herds(retries: [Retry], min_clients: GroupSize) -> Map<List<Str>, Set<Moment>> {
  proved require are_chained(retries)
  claim every clients, shared in result { is_herd(retries, min_clients, clients, shared) }

  var packs = List<Pack>(), herds = Map<List<Str>, Set<Moment>>()
  everyone = List<Size>.filled_by(retries.size, at => at)
  for wave, members in everyone.group_by(at => retries[at].wave) {
    invariant every pack in packs { is_pack(retries, pack) }

    packs.push(Pack { members, waves: [wave] })
  }

  while packs.pop() is some(pack) {
    invariant every other in packs { is_pack(retries, other) }
    invariant every names, starts in herds { is_herd(retries, min_clients, names, starts) }

    went_on: List<Size> = pack.members.filter(at => retries[at].has_next).map(at => at + 1)
    prove every at in went_on { was_in(retries, at, pack.waves) }
    crowd = Headcount {
      calls: went_on.size,
      clients: Set.of(went_on.map(at => retries[at].client)).size,
    }

    for wave, members in went_on.group_by(at => retries[at].wave) {
      invariant every other in packs { is_pack(retries, other) }
      invariant every names, starts in herds { is_herd(retries, min_clients, names, starts) }

      clients = Set.of(members.map(at => retries[at].client)).keys().sorted()
      if clients.size < min_clients { continue }
      shared = pack.waves + [wave]
      prove every at in members { went_on.has(at) and retries[at].wave == wave }
      prove every at in members { was_in(retries, at, shared) }
      prove every client in clients {
        any at in members { retries[at].client == client }
      }

      prove every client in clients {
        every start in shared { has_retry(retries, client, start) }
      }

      prove clients.all_distinct(client => client)
      if not has_share(Headcount { calls: members.size, clients: clients.size }, crowd) {
        packs.push(Pack { members, waves: shared, just_left_crowd: true })
      } else if pack.may_be_lucky(clients.size, min_clients) {
        packs.push(Pack { members, waves: shared })
      } else {
        herds.get_or_insert(clients, Set()).extend(shared)
      }
    }
  }

  herds
}

type Headcount { calls: Size, clients: Size }

// A few of a large crowd land together twice by chance, so a herd has to have its share of those
// who went on from its last wave. That's of the calls and of the clients, or one client with many
// calls would make a herd of anyone who landed beside it.
fn has_share(group: Headcount, crowd: Headcount) -> Bool {
  // A large group is less likely to be chance, so it needs a quarter and not half.
  parts = if group.clients >= 20 { 4 } else { 2 }
  group.calls * parts >= crowd.calls and group.clients * parts >= crowd.clients
}

// A crowd breaks into many packs, and one of them may stay together by luck. So a pack that has
// just left one has to keep twice the usual number of clients, or else stay together once more.
fn Pack.may_be_lucky(self, clients_kept: Size, min_clients: GroupSize) -> Bool {
  @just_left_crowd and clients_kept / 2 < min_clients
}

// Enough different clients each retried in every one of two or more waves. Windows can overlap, so
// it also says that a client's retries in any two of them started at different times.
pub spec fn is_in_step(log: [Attempt], window: Span, min_clients: Int, group: Lockstep) -> Bool {
  group.clients.size >= min_clients
    and group.clients.all_distinct(client => client)
    and group.waves.size >= 2
    and every client in group.clients {
      every k in 0..group.waves.size {
        every j in 0..k {
          retried_in_both(log, window, group.layer, client, group.waves[j], group.waves[k])
        }
      }
    }
}

pub spec fn retried_in_both(
  log: [Attempt],
  window: Span,
  layer: Str,
  client: Str,
  first: Moment,
  second: Moment,
) -> Bool {
  first != second and any a in 0..log.size {
    any b in 0..log.size {
      is_retry(log, layer, a)
        and is_retry(log, layer, b)
        and log[a].client == client
        and log[b].client == client
        and is_in_wave(log[a].start, first, window)
        and is_in_wave(log[b].start, second, window)
        and log[a].start != log[b].start
    }
  }
}

pub spec fn is_retry(log: [Attempt], layer: Str, at: Int) -> Bool {
  0 <= at < log.size and log[at].layer == layer and retry_of(log, at) >= 1
}
