// Scenes of UDP and its limit. Those of the budgets are in budgets.tests.
import tasks
import server/scenarios { move_clock, udp_connect_to, wait }
import ./scenes {
  ask_from, ipv6_code, no_such_name_reply, over_udp, query, send, text_code, truncated_reply,
  with_server, www_reply,
}

with scenarios

test "a query is answered from the zone file" {
  with_server("", () => {
    expect send(query("www")) == www_reply
    expect send(query("ftp")) == no_such_name_reply
  })
}

test "a datagram that isn't a query gets no reply, and the server carries on" {
  with_server("", () => {
    expect send(www_reply).is_empty()
    expect send("Q").is_empty()
    expect send(query("a".repeat(256))).is_empty()
    expect send(query("a".repeat(255))) == no_such_name_reply
  })
}

test "over the limit, that answer is dropped until the window has passed" {
  with_server("--limit 2 --window 1m", () => {
    for _ in 0..2 { expect send(query("www")) == www_reply }
    expect send(query("www")).is_empty()
    expect send(query("mail")).ends_with([192, 0, 2, 2])
    wait(1m)
    expect send(query("www")) == www_reply
  })
}

test "every nth refused answer gets a truncated reply" {
  (ratio, expected) = each(("0", "......"), ("1", "TTTTTT"), ("2", ".T.T.T"), ("3", "..T..T"))
  with_server("--limit 1 --window 1m --slip {ratio}", () => {
    expect send(query("www")) == www_reply
    for mark in expected.bytes {
      expect send(query("www")) == if mark == 'T' { truncated_reply } else { [] }
    }
  })
}

test "another id, spelling, unknown name or port doesn't get around the limit" {
  with_server("--limit 1 --window 1m", () => {
    expect send(query("www")) == www_reply
    expect send(concat([['Q', 9, 9, 9, 9, 1], "WwW"])).is_empty()
    expect send(query("made-up-1")) == no_such_name_reply
    udp_connect_to("other", 8090)
    expect send(query("made-up-2"), "other").is_empty()
  })
}

test "names with the same answer share an allowance, even if that answer is no records" {
  zone_text = "a.example ipv4 192.0.2.1\nb.example ipv4 192.0.2.1\nc.example ipv4 192.0.2.2\n"
  with_server("--limit 1 --slip 1 --window 1m", zone_text, () => {
    expect over_udp("a.example b.example c.example") == "192.0.2.1 truncated 192.0.2.2"
    expect over_udp("a.example", text_code) == "no-records"
    expect over_udp("c.example", ipv6_code) == "truncated"
    expect over_udp("d.example") == "no-such-name"
  })
}

test "clients that ask at once share one allowance" {
  with_server("--limit 2 --window 1m", () => {
    for i in 0..6 { udp_connect_to("client-{i}", 8090) }
    replies = simulate(only: [], () => tasks.map_index(6, i => send(query("www"), "client-{i}")))
    expect replies.count(reply => reply == www_reply) == 2
    expect replies.count(reply => reply == truncated_reply) == 2
    expect replies.count(reply => reply.is_empty()) == 2
  })
}

test "each reply goes once to its own sender, and only that sender's network is counted" {
  with_server("--limit 1 --window 1m", () => {
    expect ask_from(["192.0.2.1", "198.51.100.1", "192.0.2.2", "192.0.2.3"])
      == [("192.0.2.1", www_reply), ("198.51.100.1", www_reply), ("192.0.2.3", truncated_reply)]
  })
}

test "IPv6 clients are grouped by the IPv6 prefix" {
  with_server("--limit 1 --slip 1 --ipv6-prefix 72", () => {
    expect ask_from(["2001:db8::1", "2001:db8::ff:0:0:2", "2001:db8::100:0:0:1", "2001:db9::1"])
      == [
        ("2001:db8::1", www_reply),
        ("2001:db8::ff:0:0:2", truncated_reply),
        ("2001:db8::100:0:0:1", www_reply),
        ("2001:db9::1", www_reply),
      ]
  })
}

// As IPv6 addresses, these would all be in ::/56.
test "an IPv4 client of an IPv6 socket counts as IPv4" {
  with_server("--limit 1 --slip 1", () => {
    expect ask_from(["::ffff:192.0.2.1", "::ffff:192.0.3.1", "192.0.2.2", "::1"]) == [
      ("192.0.2.1", www_reply),
      ("192.0.3.1", www_reply),
      ("192.0.2.2", truncated_reply),
      ("::1", www_reply),
    ]
  })
}

test "a reply that can't be sent doesn't stop the server" {
  with_server("", () => {
    Udp.reply.answer_next(each(:refused, :closed, :timed_out))
    expect send(query("www")).is_empty()
    expect send(query("www")) == www_reply
  })
}

test "the window is timed from a datagram's arrival, and the date doesn't move it" {
  with_server("--limit 1 --window 1m --slip 1", () => {
    wait(50s)
    expect send(query("www")) == www_reply
    move_clock(each(-1h, 1h))
    wait(59s)
    expect send(query("www")) == truncated_reply
    wait(1s)
    expect send(query("www")) == www_reply
  })
}

test "a full table forgets the count that was least recently asked for" {
  with_server("--limit 1 --window 1m --table-size 1", () => {
    expect send(query("www")) == www_reply
    expect send(query("ftp")) == no_such_name_reply
    expect send(query("www")) == www_reply
  })
}

test "a count that's asked for again outlasts a newer one that isn't" {
  with_server("--limit 1 --window 1m --slip 1 --table-size 2", () => {
    expect over_udp("www mail www ftp") == "192.0.2.1 192.0.2.2 truncated no-such-name"
    expect over_udp("www mail") == "truncated 192.0.2.2"
  })
}
