fn range_budget(text: Str) -> RangeBudget { RangeBudget.read(text) else panic("a test's is valid") }

fn budget_of(network: Str, chosen: Str) -> Budget? {
  budgets = Budgets(1, chosen.words().map(word => range_budget(word)))
  budgets.for_network(addr.parse(network) else panic("a test's address is valid"))
}

test budget_of {
  "192.0.255.0", "192.0.0.0/16=2"                              => 2
  "192.1.0.0", "192.0.0.0/16=2"                                => 1
  "192.0.2.0", "192.0.0.0/16=2 192.0.2.0/24=none"              => none
  "192.0.2.0", "192.0.2.0/24=0 0.0.0.0/0=none"                 => 0
  "192.0.2.0", "::/0=2 c000:200::/24=3 ::ffff:192.0.2.0/120=4" => 1
  "2001:db8:0:100::", "0.0.0.0/0=2 32.1.0.0/16=3"              => 1
  "2001:db8:0:100::", "2001:db8::/48=2 ::/0=3 2001:db8::/56=4" => 2
}

test "a range's budget reads back as it's written" {
  text = each("192.0.0.0/16=50000", "2001:db8::/48=none", "0.0.0.0/0=0", "::1/128=2147483647")
  expect "{range_budget(text)}" == text
}

test "anything else is malformed" {
  for text in [
    "", "=1", "10.0.0.0/8", "10.0.0.0/8=", "10.0.0.0/8=-1", "10.0.0.0/8=2147483648",
    "10.0.0.0/8=1k", "10.0.0.0/8=None", "10.0.0.0/8=1=2", "10.0.0.0/=1", "10.0.0.0/33=1",
    "10.0.0.1/8=1", "10/8=1", "2001:db8::/129=1", "2001:db8::1/48=1",
  ] {
    expect RangeBudget.read(text) is none
  }
}

test "a budget of 0 is set, and none isn't" {
  expect not Budgets().is_any_set() and Budgets(0).is_any_set()
  expect not Budgets(none, [range_budget("::/0=none")]).is_any_set()
  expect Budgets(none, [range_budget("::/0=none"), range_budget("::/1=0")]).is_any_set()
}

type Length = Int where 0 <= it <= 8

// Each range is the leading bits of a byte, which is the first of an IPv4 address.
test "the longest range that holds a network wins, whatever the order" (
  elsewhere: Budget?,
  drawn: List<(u8, Length, Budget?)>,
) {
  var by_bits = Map<Text, RangeBudget>()
  for (byte, length, budget) in drawn {
    range = Net.new(:v4(u32(byte) << 24), length) else panic("it fits IPv4")
    by_bits[byte.to_radix(2, 8)[..length]] = RangeBudget { range, budget }
  }

  budgets = Budgets(elsewhere, by_bits.values())
  for byte in 0..256 {
    holders = by_bits.keys().filter(bits => byte.to_radix(2, 8).starts_with(bits))
    longest = holders.max_by(bits => bits.size)
    expected = if longest is some(bits) { by_bits[bits].budget } else { elsewhere }
    expect budgets.for_network(:v4(u32(byte) << 24)) == expected
  }
}
