// Ranks the mail that the digest lists by its cause, its address, its network or its sender.
import time { Date }
import ./traffic { Batch, Tally }

// The mail that has one key in common.
pub data Cluster<K> { key: K, mail: List<Batch>, tally: Tally }

// Sorts by failures, and then by messages. Any that tie, where neither key `wins_tie` over the
// other, stay in the map's order.
pub fn largest_first<K: Key>(
  take groups: Map<K, List<Batch>>,
  wins_tie: fn(K, K) -> Bool,
) -> List<Cluster<K>> {
  var clusters = List<Cluster<K>>()
  for (key, mail) in take groups.into_list() {
    tally = Tally.of(mail)
    clusters.push(Cluster { key, mail, tally })
  }

  clusters.sort_with((a, b) => if a.size() == b.size() {
    wins_tie(a.key, b.key)
  } else {
    a.size() > b.size()
  })

  clusters
}

fn Cluster.size(self) -> (Int, Int) { (@tally.failed, @tally.messages) }

// Groups the mail by a key, and ranks the groups. Those that tie are in the mail's order.
pub fn clusters_by<K: Key + Copy>(mail: [Batch], key: fn(Batch) -> K) -> List<Cluster<K>> {
  largest_first(mail.group_by(key), (_, _) => false)
}

pub fn Cluster.last_seen(self) -> Date {
  Date.from_day_number(@mail.map(batch => batch.day).max() else panic("a cluster is never empty"))
}
