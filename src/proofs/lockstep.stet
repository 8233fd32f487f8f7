part of lockstep

spec fn are_retries(log: [Attempt], layer: Str, calls: [[Size]]) -> Bool {
  every call in calls {
    every at in call { is_retry(log, layer, at) }
  }
}

spec fn are_chained(retries: [Retry]) -> Bool {
  every at, retry in retries {
    if retry.has_next {
      at + 1 < retries.size and retries[at + 1].client == retry.client
    }
  }
}

spec fn are_from(log: [Attempt], calls: [[Size]], window: Span, retries: [Retry]) -> Bool {
  every retry in retries {
    log.get(retry.at) is some(attempt)
      and attempt.client == retry.client
      and is_in_wave(attempt.start, retry.wave, window)
      and any call in calls { call.has(retry.at) }
  }
}

// It's the wave of the first of the times that equals this one.
spec fn is_wave_of(times: [Moment], starts: [Moment], time: Moment, wave: Moment) -> Bool {
  any at in 0..times.size {
    times[at] == time and starts.get(at) == wave and every i in 0..at { times[i] < time }
  }
}

spec fn has_retry(retries: [Retry], client: Str, wave: Moment) -> Bool {
  any retry in retries { retry.client == client and retry.wave == wave }
}

spec fn was_in(retries: [Retry], at: Size, starts: [Moment]) -> Bool {
  at < retries.size and every wave in starts { has_retry(retries, retries[at].client, wave) }
}

spec fn is_pack(retries: [Retry], pack: Pack) -> Bool {
  every at in pack.members { was_in(retries, at, pack.waves) }
}

spec fn is_herd(retries: [Retry], min_clients: Int, clients: [Str], starts: Set<Moment>) -> Bool {
  clients.size >= min_clients
    and clients.all_distinct(client => client)
    and every client in clients {
      every wave in starts { has_retry(retries, client, wave) }
    }
}

proof fn herd_is_in_step(
  log: [Attempt],
  calls: [[Size]],
  window: Span,
  min_clients: Int,
  retries: [Retry],
  herd: Lockstep,
) {
  require are_retries(log, herd.layer, calls), are_from(log, calls, window, retries)
  require every a in retries {
    every b in retries {
      if log[a.at].start == log[b.at].start { a.wave == b.wave }
    }
  }

  require herd.clients.size >= min_clients,
    herd.clients.all_distinct(client => client),
    herd.waves.all_distinct(wave => wave)
  require every client in herd.clients {
    every wave in herd.waves { has_retry(retries, client, wave) }
  }

  claim is_in_step(log, window, min_clients, herd)
}
