# Notes

## Open questions about the spec
None.

## Rules that must always hold
1. Over UDP, no network is sent the same answer more often than the limit in any one window, and an
   answer for which both its limit and any budget have room is never refused. There are these
   exceptions:
   - A count that a full table forgets, or that a restart does, starts again with a whole allowance.
   - With a limit over 4096, an answer may count for up to 1/4096 of the window, plus 1 ms, too
     long. So a network may be refused a little early, but never gets more than the limit.
   - Two counts become one if their secret 64-bit hashes collide, so each may be refused early.
   - An excess may count against the budget for up to a tenth of a window, plus 1 ms, too long.
2. Two addresses share a network exactly when they're of one family and their leading bits agree.
3. Of the answers refused for one network and response, exactly those whose refused count is a
   multiple of the slip ratio get a truncated reply. A ratio of zero sends none. It makes no
   difference whether the limit or the budget refused them.
4. A truncated reply carries no records, and is never larger than the query that it answers.
5. The table of counts never holds more than its configured number of entries.
6. A real client can always get its whole answer over a stream, whatever is forged in its name.
   It may have to try again while two or more networks hold every slot, while busy clients hold its
   own network's share, or while connections come faster than the server can accept them.
7. No datagram stops the server, and one that isn't a query gets no reply.
8. Once the server has started, no run of datagrams can use up its memory or take the stream away.
   It starts only if the zone and a full table, with every count at its largest, fit in half of the
   process's memory. If any budget is set, `--budget-networks` networks at their largest have to fit
   there too. It never shrinks either table by itself, or forgets counts or spending early. A reload
   takes a zone only if that fits in the same way, and no reload can use up the memory or take a
   stream away either.
9. No network ever holds more than its share of the stream slots, which is half, rounded down, but
   at least one. So one network alone can't keep a client of another from its answer by holding
   slots. But connections that come faster than the server can accept them may delay other networks,
   even if they're all from one address.
10. In any one window, a network that has a budget is never sent more bytes over UDP than its
    queries held plus its budget, whatever names are asked and however small the table of counts is.
    The one exception is spending that's forgotten: by a restart, or because the network was the
    least recent of `--budget-networks` when one more had to be remembered. Forgetting a count never
    forgets spending.
11. Every answer comes wholly from one zone, and a reload that fails changes no answer. A file that
    stays half written for the whole of a read counts as one zone.
12. A reload never renews an allowance or a budget.
13. A file with an unfinished last line, a stray CR or no bytes is never served, at the start or by
    a reload.
14. Once the server has begun to read its zone, SIGHUP never ends it.

## Other rules
- Two answers are identical when their bytes are the same apart from the id. A reply doesn't repeat
  the name, so all unknown names share one count, and so do names with the same records.
- A refused count runs on for as long as its entry is in the table, through quiet spells and full
  answers.
- A full table forgets the entry that was least recently asked for, and never refuses a new pair of
  network and answer. What's forgotten starts again with a whole allowance and a refused count of
  zero. So the table's bound wins over rules 1 and 3, and a forger who goes round more pairs than
  the table holds is never refused by the limit, even if one victim is in every pair.
- Only a full answer that's sent over UDP uses up the allowance or the budget, and it uses up both.
  Dropped answers, truncated replies and answers over TCP don't. An answer stops counting against
  the limit when it's exactly one window old.
- Every UDP query from a network that has a budget makes it the most recent, even if it's refused or
  has no excess. So it can push out another's spending without spending anything itself. A network
  with no budget, a datagram that isn't a query and a query over TCP never do.
- A budget of 0 is a budget, and `none` isn't. So if every range is `none` and there's no
  `--budget`, no memory is set aside for networks.
- Each range after the first 100 counts toward the memory that has to fit, even if it's `none`,
  since thousands of them could otherwise take what rule 8 keeps for streams.
- A range holds only addresses of its own family, and an IPv4 client of an IPv6 socket is IPv4. So
  neither `::/0` nor `::ffff:192.0.2.0/120` holds any IPv4 client.
- A range is given twice even if it's spelled another way, or has another budget. An address with no
  `/` is a range of that one address, so it needs a prefix of 32 or 128.
- "No such name" and "no records of that type" are limited like any other answer.
- An IPv4 client of an IPv6 socket counts as IPv4.
- Counts and spending are kept in memory, so a restart forgets them. Setting the system's date
  doesn't move them.
- The server doesn't start if any line of the zone is bad, or if the records of one name and type
  don't fit in a reply. So a truncated reply always means that the limit or the budget had no room.
- With `STET_MEMORY=0`, which turns the limit off, the table still has to fit in half of the
  machine's memory. If the server can't tell how much that is, it exits with 1.
- Records are sent in the file's order, and a repeated line is sent twice. A name exists only if it
  has a line of its own.
- A TCP connection is closed after 30 s of silence, if a query takes over 10 s to arrive, or if a
  reply has to wait 10 s for the client to read. It has no longest life.
- When every slot is taken, a newcomer may take the slot of any connection that's been silent for
  5 s. When its network has its share, it takes the slot of the network's connection that's been
  silent longest, if that's at least 5 s. That silence runs from when the last answer was sent, and
  part of a query doesn't break it.
- A connection that has ended gives way to a newcomer of its network at once. If the client closed
  it, that's from when the server sees the close, so one who comes back in the same instant may be
  turned away.
- The share is the only limit on who holds the slots. There's none for an address or an IPv6 /48.
- There are as many stream slots as the process's limits on files and memory allow, which is at most
  two for each MB. A client that's turned away sees its connection closed, with no reply.
- A zone file is UTF-8, and may begin with a byte order mark. Spaces at the ends of a text are
  dropped, and a text can't be empty. A file of only that mark has an unfinished line.
- SIGHUP reloads the zone file, and nothing else does. Queries are answered meanwhile, and
  connections stay open. Signals may share a reload, but the file is always read after the last of
  them.
- Each reload is reported in one line on standard error. A failure says why, and once a success is
  reported, every later query gets the new zone.
- A reload holds both zones for a while, so it also needs the two, with full tables, to fit in three
  quarters of the memory. It refuses a line, even a comment, of over 1/256 of the memory. So the
  server may start with a zone that a reload would refuse, since rule 8 outranks reloading.
- A file that's written while it's being read is refused, or else one version of it is served whole,
  at the start as in a reload. README.md says which writes can't be noticed.
- If only a file's status changes during a read, as by a rename, a link or a chmod, the same file is
  read again. It's refused if that happens in three reads running, since a write can look the same.
- A reload refuses a file that isn't a regular one, such as a pipe. After any refusal, it doesn't
  try again until the next SIGHUP.
- The limit can't be 0, and nor can the port.
