import server/scenarios
import ./scenes { over_udp, query, run_to_exit, send, with_machine, with_server, www_reply }

with scenarios

test "each option reaches the policy" {
  words = "--limit 100 --window 3s --slip 4 --ipv4-prefix 5 --ipv6-prefix 6 --table-size 7"
    + " --budget 8 --budget-networks 9 --budget-for ::/0=10"
  expect cli.parse<LimitOptions>("resolver", words.words().list()).policy() == Policy {
    prefixes: Prefixes { ipv4: 5, ipv6: 6 },
    rule: Rule { limit: WindowLimit { n: 100, per: 3s, exact: 4096 }, slip_ratio: 4 },
    max_counts: 7,
    budgets: Budgets(8, [RangeBudget.read("::/0=10") else panic("it's valid")]),
    max_networks: 9,
  }
}

test "the defaults are those in README.md" {
  expect cli.parse<LimitOptions>("resolver", []).policy() == Policy {
    prefixes: Prefixes { ipv4: 24, ipv6: 56 },
    rule: Rule { limit: WindowLimit { n: 5, per: 1s, exact: 4096 }, slip_ratio: 2 },
    max_counts: 100_000,
    budgets: Budgets(),
    max_networks: 10_000,
  }
}

test "an option that's out of range is refused" {
  with_machine(() => {
    expect run_to_exit(port: 0).exit_code == 2
    for option in [
      "limit 0", "window 0s", "slip -1", "ipv4-prefix 33", "ipv6-prefix 129", "table-size 0",
      "budget -1", "budget 2147483648", "budget none", "budget-networks 0",
    ] {
      result = run_to_exit("--{option}")
      expect result.exit_code == 2 and result.stderr.contains(option.cut(' ').0)
    }
  })
}

// At the largest limit, the simulated machine has room for little over 20000 counts.
test "the server runs with the smallest and the largest of every option" {
  options = each(
    "--limit 1 --window 1us --slip 0 --ipv4-prefix 0 --ipv6-prefix 0 --table-size 1",
    "--window 1us --budget 3 --budget-networks 1",
    "--window 8784h --budget 2147483647",
    "--budget-networks {Int.max_value()} --budget-for 0.0.0.0/0=none",
    "--limit 2147483647 --window 8784h --slip {Int.max_value()} --ipv4-prefix 32"
      + " --ipv6-prefix 128 --table-size 20000",
  )
  with_server(options, () => {
    for _ in 0..2 { expect send(query("www")) == www_reply }
  })
}

test "a range that's malformed, repeated or longer than its prefix is refused" {
  with_machine(() => {
    for (values, reason) in [
      ("127.8.0.0/16", "RANGE=BYTES"),
      ("127.8.7.1/24=1", "no bit set past"),
      ("127.8.7.0/25=1", "longer than"),
      ("2001:db8::/64=1", "longer than"),
      ("2001:db8::/57=none", "longer than"),
      ("127.8.7.1=1", "longer than"),
      ("127.8.0.0/16=1 127.8.0.0/16=1", "given twice"),
      ("2001:db8::/48=1 ::/0=1 2001:DB8:0::/48=none", "given twice"),
    ] {
      options = values.words().map(value => "--budget-for {value}").join(" ")
      result = run_to_exit(options)
      expect result.exit_code == 2 and Udp.listen never called
      expect result.stderr.contains("--budget-for") and result.stderr.contains(reason)
    }
  })
}

test "a range may be as long as its family's prefix, or hold the whole family" {
  options = each(
    "--budget-for 127.8.7.0/25=1 --ipv4-prefix 25",
    "--budget-for 127.8.7.1=1 --ipv4-prefix 32",
    "--budget-for 2001:db8::/56=1",
    "--budget-for 2001:db8::/48=1 --budget-for 0.0.0.0/0=none",
  )
  with_server(options, () => expect over_udp("www") == "192.0.2.1")
}
