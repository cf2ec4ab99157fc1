import addr
import server/scenarios
import ./budgets { Budgets, RangeBudget }
import ./count { Rule }
import ./network { Prefixes }
import ./scenes { run_to_exit, set_memory, with_machine }
import ./zone_file

with scenarios

const example_zone: [u8] = embed "../example.zone"

fn limit_of(n: Int) -> WindowLimit { WindowLimit { n, per: 1s, exact: 4096 } }

fn default_policy(budgets: Budgets = Budgets()) -> Policy {
  Policy {
    prefixes: Prefixes { ipv4: 24, ipv6: 56 },
    rule: Rule { limit: limit_of(5), slip_ratio: 2 },
    max_counts: 100_000,
    budgets,
    max_networks: 10_000,
  }
}

test "a count takes what README.md says" {
  (limit, bytes) = each(
    (1, 432),
    (4, 432),
    (5, 624),
    (8, 624),
    (9, 1008),
    (100, 6384),
    (1000, 49_392),
    (4096, 196_848),
    (4097, 393_456),
    (0x7fff_ffff, 393_456),
  )
  expect count_bytes(limit_of(limit)) == bytes
}

test "README.md's example adds up, to the byte" {
  records = zone_file.parse(example_zone.utf8_lossy())
  expect zone_bytes(records) == 1812
  needed = 2 * (1_048_576 + 1812 + 100_000 * 624)
  expect largest_table_size(needed, records, default_policy()) == 100_000
  expect largest_table_size(needed - 1, records, default_policy()) == 99_999
}

test "no size will do unless there's room for one count" {
  (memory, expected) =
    each((0, none), (2 * (1_048_576 + 623), none), (2 * (1_048_576 + 624), some(1)))
  expect largest_table_size(memory, zone_file.parse("\n"), default_policy()) == expected
}

test "README.md's example with a budget adds up, to the byte" {
  records = zone_file.parse(example_zone.utf8_lossy())
  policy = default_policy(Budgets(each(0, 0x7fff_ffff)))
  needed = 2 * (1_048_576 + 1812 + 100_000 * 624 + 10_000 * 1536)
  expect largest_table_size(needed, records, policy) == 100_000
  expect largest_table_size(needed - 1, records, policy) == 99_999
}

test "too many networks leave no room for a table, but only if there's a budget" {
  max_networks = each(100_000_000, Int.max_value() / 1536, Int.max_value())
  (memory, expected) = each((0, none), (256 << 20, some(213_412)))
  policy = Policy { ..default_policy(), max_networks }
  expect largest_table_size(memory, zone_file.parse("\n"), policy) == expected
  with_budget = Policy { ..policy, budgets: Budgets(1) }
  expect largest_table_size(memory, zone_file.parse("\n"), with_budget) is none
}

test "each range after the first 100 takes 1024 bytes" {
  (count, bytes) = each((1, 0), (100, 0), (101, 1024), (1100, 1_024_000))
  chosen = List.filled_by(count, n => {
    RangeBudget {
      range: addr.Net.new(:v4(u32(n << 8)), 24) else panic("it fits IPv4"),
      budget: none,
    }
  })

  policy = default_policy(Budgets(none, chosen))
  needed = 2 * (1_048_576 + 624 + bytes)
  expect largest_table_size(needed, zone_file.parse("\n"), policy) == 1
  expect largest_table_size(needed - 1, zone_file.parse("\n"), policy) is none
}

test "a reload has room for what could start, if both zones fit in three quarters of the memory" {
  records = zone_file.parse(example_zone.utf8_lossy())
  others = 1_048_576 + 100_000 * 624
  expect room_for_reload(2 * (others + 1812), records, default_policy()) == 1812
  expect room_for_reload(2 * (others + 1812), records, default_policy(Budgets(0))) < 0

  // Each of these 10,000 names is reckoned at 512 + 3 × (6 + 7) bytes.
  large = zone_file.parse(List.filled_by(10_000, n => "n{n.zero_pad(5)} ipv4 192.0.2.1\n").join(""))
  policy = Policy { ..default_policy(), max_counts: 1 }
  expect room_for_reload(16 << 20, large, policy) == (12 << 20) - 5_510_000 - 1_048_576 - 624
  expect room_for_reload(32 << 20, large, policy) == (16 << 20) - 1_048_576 - 624
}

test "a table that can't fit is refused before the server listens, with the size that would" {
  with_machine(() => {
    (options, expected) = each(
      ("--table-size {Int.max_value()}", "--table-size can be at most 13764238"),
      ("--table-size {Int.max_value()} --limit 2147483647", "--table-size can be at most 21829"),
    )
    result = run_to_exit(options)
    expect result.exit_code == 2 and result.stderr.contains(expected)
    expect Udp.listen never called and not Net.listen.calls.any(call => call.args.port == 8090)
  })
}

test "with a budget, the networks have to fit too, and a refusal names --budget-networks" {
  with_machine(() => {
    (options, expected) = each(
      ("--table-size 13764238", "--table-size can be at most 13739623"),
      ("--budget-networks {Int.max_value()}", "no --table-size would fit"),
    )
    budget = each("--budget 0", "--budget-for ::/0=0")
    result = run_to_exit("{budget} {options}")
    expect result.exit_code == 2 and result.stderr.contains(expected)
    expect result.stderr.contains("--budget-networks") and Udp.listen never called
  })
}

test "if the zone leaves no room for a table, the server says that no size would do" {
  with_machine(() => {
    set_memory(2 << 20)
    result = run_to_exit("--table-size 1")
    expect result.exit_code == 2 and result.stderr.contains("no --table-size would fit")
  })
}

test "the server doesn't start if it can't tell how much memory there is" {
  with_machine(() => {
    Machine.memory.answer_next(:failed(:denied))
    result = run_to_exit()
    expect result.exit_code == 1 and result.stderr.contains("set STET_MEMORY")
  })
}
