// Carries what's known of a slot's coefficient over to its monitor.

part of network

pub proof fn only_base_shifts(
  network: Network,
  before: [i32?],
  after: [i32?],
  amount: Int,
  monitor: Size,
) {
  require before.size == network.monitor_count(), wavelet.is_shifted(before, after, amount)
  require monitor < before.size

  claim wavelet.is_shifted_coefficient(
    network.transform(before)[monitor],
    network.transform(after)[monitor],
    amount,
  )

  slot = network.slots[monitor]
  wavelet.detail_ignores_shift(
    network.layout.links[slot],
    network.by_slot(before),
    network.by_slot(after),
    amount,
    slot,
  )
}
