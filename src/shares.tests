import server/scenarios

with scenarios

const start = MonotonicTime.distant_past() + 1h

expect [0, 1, 2, 3, 4, 161].map(slots => Shares(slots).share) == [1, 1, 1, 1, 2, 80]

// The first socket stays open all along, as one does whose client goes on sending.
test "closed connections are forgotten, even if their networks never come back" {
  scenarios.run(() => u8(0), autostart: false, () => {
    _door = net.listen("127.0.0.1", 9000)
    var shares = Shares(4), kept = List<net.Conn>()
    for network in 0..100 {
      connection = net.connect("127.0.0.1", 9000)
      shares.forget_closed()
      expect shares.admit(connection.id(), Addr.v4(u32(network)), start) == :admitted
      shares.note(connection.id(), :closing)
      if kept.is_empty() { kept.push(connection) }
      expect shares.holders.has(kept[0].id())
      expect shares.holders.size <= 2 and shares.totals.size <= 2 and shares.closing.size <= 2
    }
  })
}
