import ./zone

const example_zone: [u8] = embed "../example.zone"

fn limit_of(n: Int) -> WindowLimit { WindowLimit { n, per: 1s, exact: 4096 } }

test "a count takes what README.md says" {
  (limit, bytes) = each(
    (1, 432),
    (4, 432),
    (5, 624),
    (8, 624),
    (9, 1008),
    (100, 6384),
    (1000, 49_392),
    (4096, 196_848),
    (4097, 393_456),
    (0x7fff_ffff, 393_456),
  )
  expect count_bytes(limit_of(limit)) == bytes
}

test "README.md's example adds up, to the byte" {
  records = zone.parse(example_zone.utf8_lossy())
  expect zone_bytes(records) == 1812
  needed = 2 * (1_048_576 + 1812 + 100_000 * 624)
  expect largest_table_size(needed, records, limit_of(5)) == 100_000
  expect largest_table_size(needed - 1, records, limit_of(5)) == 99_999
}

test "no size will do unless there's room for one count" {
  (memory, expected) =
    each((0, none), (2 * (1_048_576 + 623), none), (2 * (1_048_576 + 624), some(1)))
  expect largest_table_size(memory, zone.parse(""), limit_of(5)) == expected
}
