// Finds groups of clients that retry in step.
//
// One wave of retries shows nothing, since an outage hits everyone at once. What matters is whether
// those in a wave scatter before their next retry, as jitter should make them, or stay together.
import ./attempts { Attempt }
import ./operations { Operation }
import ./policies { Policy, Span }
import ./waves

pub type GroupSize = Int where it >= 2

// Each of the clients started a retry within the window that follows each of these times.
pub data Lockstep { layer: Text, clients: List<Text>, waves: List<Moment> }
  where clients.size >= 2 and waves.size >= 2

// Returns the largest groups first.
pub fn find(
  log: [Attempt],
  grouped: [Operation],
  declared: [Policy],
  window: Span,
  min_clients: GroupSize,
) -> List<Lockstep> {
  var calls_by_layer = List.filled(declared.size, List<[Size]>())
  for operation in grouped {
    for call in operation.calls { calls_by_layer[operation.layer].push(call[1..]) }
  }

  var groups = List<Lockstep>()
  for layer, calls in calls_by_layer {
    for clients, starts in find_herds(retries_of(log, calls, window), min_clients) {
      groups.push(Lockstep {
        layer: declared[layer].layer,
        clients: clients.map(client => Text(client)),
        waves: starts.keys().sorted(),
      })
    }
  }

  groups.sort_by(group => (-group.clients.size, group.waves[0], group.layer, group.clients))
  groups
}

// A client's first retry of a call in some wave. If it has one in a later wave, that's next in the
// list.
type Retry { client: Str, wave: Moment, has_next: Bool }

// Each call is given without its first attempt.
fn retries_of(log: [Attempt], calls: [[Size]], window: Span) -> List<Retry> {
  var times = List<Moment>()
  for call in calls {
    for at in call { times.push(log[at].start) }
  }

  times.sort_by_int(time => time.micros())
  starts = waves.starts(times, window)

  var retries = List<Retry>(), by_client = List<Size>()
  for call in calls {
    // A call can change hands, and a client only answers for the retries that it made.
    by_client.clear()
    by_client.extend(call)
    by_client.sort_by(at => log[at].client[..])

    call_begins = retries.size
    for at in by_client {
      wave = starts[times.partition_point(time => time < log[at].start)]
      if retries.size > call_begins and retries[retries.size - 1].client == log[at].client {
        edit previous = retries[retries.size - 1]
        if previous.wave == wave { continue }
        previous.has_next = true
      }

      retries.push(Retry { client: log[at].client, wave, has_next: false })
    }
  }

  retries
}

// Calls that have been in all of these waves together. Each member is a call's latest retry.
type Pack { members: List<Size>, waves: List<Moment>, just_left_crowd: Bool = false }

// Returns each herd's clients, in order, and the waves that they shared.
//
// A large crowd has a few that land together twice by chance, so a herd has to be at least half of
// those who went on from its last wave. Fewer than that may still be a herd within a crowd, so
// they're followed further. But a crowd breaks into many such packs, and one of them may be lucky,
// so a pack that has just left one has to be twice the usual size, or else stay together once more.
// A pack that's followed halves at least every other wave, which keeps the search short.
fn find_herds(retries: [Retry], min_clients: GroupSize) -> Map<List<Str>, Set<Moment>> {
  var packs = List<Pack>(), herds = Map<List<Str>, Set<Moment>>()
  everyone = List<Size>.filled_by(retries.size, at => at)
  for wave, members in everyone.group_by(at => retries[at].wave) {
    packs.push(Pack { members, waves: [wave] })
  }

  while packs.pop() is some(pack) {
    went_on: List<Size> = pack.members.filter(at => retries[at].has_next).map(at => at + 1)
    for wave, members in went_on.group_by(at => retries[at].wave) {
      clients = Set.of(members.map(at => retries[at].client)).keys().sorted()
      if clients.size < min_clients { continue }
      shared = pack.waves + [wave]
      if members.size * 2 < went_on.size {
        packs.push(Pack { members, waves: shared, just_left_crowd: true })
      } else if pack.just_left_crowd and clients.size / 2 < min_clients {
        packs.push(Pack { members, waves: shared })
      } else {
        herds.get_or_insert(clients, Set()).extend(shared)
      }
    }
  }

  herds
}
