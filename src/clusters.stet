// Ranks the mail that the digest lists by its cause, its address, its network or its sender.
import time { Date }
import ./traffic { Batch, Tally }

// The mail that has one key in common.
pub data Cluster<K> { key: K, mail: List<Batch>, tally: Tally }

// Sorts by failures, and then by messages. Those that tie stay in the order that they're given.
pub fn largest_first<K>(take groups: List<(K, List<Batch>)>) -> List<Cluster<K>> {
  var clusters = List<Cluster<K>>()
  for (key, mail) in take groups {
    tally = Tally.of(mail)
    clusters.push(Cluster { key, mail, tally })
  }

  clusters.sort_by(cluster => (-cluster.tally.failed, -cluster.tally.messages))
  clusters
}

// Groups the mail by a key, and ranks the groups. Those that tie are in the mail's order.
pub fn clusters_by<K: Key + Copy>(mail: [Batch], key: fn(Batch) -> K) -> List<Cluster<K>> {
  largest_first(mail.group_by(key).into_list())
}

pub fn Cluster.last_seen(self) -> Date {
  Date.from_day_number(@mail.map(batch => batch.day).max() else panic("a cluster is never empty"))
}
