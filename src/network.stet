// Groups clients' addresses into networks.
import addr { Addr }

pub type Ipv4Prefix = Int where 0 <= it <= 32
pub type Ipv6Prefix = Int where 0 <= it <= 128

// How many leading bits of an address name its network, in each family.
pub data Prefixes { ipv4: Ipv4Prefix, ipv6: Ipv6Prefix }

pub fn Prefixes.length_for(self, address: Addr) -> Int {
  match address {
    :v4(_) => @ipv4
    :v6(_, _) => @ipv6
  }
}

// Returns the address with every bit past its prefix cleared.
pub fn Prefixes.network_of(self, address: Addr) -> Addr {
  network = addr.Net.new(address, @length_for(address)) else panic("the prefix fits its family")
  network.first
}

// The number that the first `count` bits of `word` make, where `word` has `width` bits.
spec fn leading_bits(word: u64, width: Int, count: Int) -> u64 {
  if count <= 0 { 0 } else if count >= width { word } else { word >> (width - count) }
}

spec fn leading_bits_agree(prefixes: Prefixes, a: Addr, b: Addr) -> Bool {
  match (a, b) {
    (:v4(x), :v4(y)) => leading_bits(x, 32, prefixes.ipv4) == leading_bits(y, 32, prefixes.ipv4)
    (:v6(x_high, x_low), :v6(y_high, y_low)) => leading_bits(x_high, 64, prefixes.ipv6)
        == leading_bits(y_high, 64, prefixes.ipv6)
      and leading_bits(x_low, 64, prefixes.ipv6 - 64) == leading_bits(y_low, 64, prefixes.ipv6 - 64)
    else => false
  }
}

// `word` has `width` bits. This keeps the first `count` of them, and the rest are zero.
spec fn with_later_bits_cleared(word: u64, width: Int, count: Int) -> u64 {
  if count <= 0 {
    0
  } else if count >= width {
    word
  } else {
    (word >> (width - count)) <<% (width - count)
  }
}

// A network is its address with every bit past the prefix cleared.
pub proof fn later_bits_are_cleared(prefixes: Prefixes, address: Addr) {
  claim match (address, prefixes.network_of(address)) {
    (:v4(word), :v4(kept)) => kept == with_later_bits_cleared(word, 32, prefixes.ipv4)
    (:v6(high, low), :v6(kept_high, kept_low)) => kept_high
        == with_later_bits_cleared(high, 64, prefixes.ipv6)
      and kept_low == with_later_bits_cleared(low, 64, prefixes.ipv6 - 64)
    else => false
  }
}

// Two addresses share a network exactly when they're of one family and their leading bits agree.
pub proof fn share_a_network_when_leading_bits_agree(prefixes: Prefixes, a: Addr, b: Addr) {
  claim (prefixes.network_of(a) == prefixes.network_of(b)) == leading_bits_agree(prefixes, a, b)
}
