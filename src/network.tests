fn network_text(address: Str, ipv4: Ipv4Prefix, ipv6: Ipv6Prefix) -> Text {
  parsed = addr.parse(address) else panic("a test's address is valid")
  "{Prefixes { ipv4, ipv6 }.network_of(parsed)}"
}

expect network_text("192.0.2.255", 24, 0) == "192.0.2.0"
expect network_text("192.0.2.255", 27, 0) == "192.0.2.224"
expect network_text("192.0.2.255", 32, 0) == "192.0.2.255"
expect network_text("192.0.2.255", 0, 128) == "0.0.0.0"
expect network_text("2001:db8:1:2ff::1", 0, 56) == "2001:db8:1:200::"
expect network_text("2001:db8::ffff:0:0:1", 0, 65) == "2001:db8:0:0:8000::"
expect network_text("2001:db8::1", 0, 128) == "2001:db8::1"
expect network_text("2001:db8::1", 32, 0) == "::"

fn bits_of(address: Addr) -> Text { address.bytes().map(byte => byte.to_radix(2, 8)).join("") }

test "a network keeps the prefix's bits and clears the rest" (prefixes: Prefixes, address: Addr) {
  bits = bits_of(address)
  kept: Int = if bits.size == 32 { prefixes.ipv4 } else { prefixes.ipv6 }
  expect bits_of(prefixes.network_of(address)) == bits[..kept] + "0".repeat(bits.size - kept)
}
