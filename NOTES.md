# Notes

## Open questions about the spec
None.

## Rules that must always hold
1. Over UDP, no network is sent the same answer more often than the limit in any one window, and an
   answer for which both its limit and any budget have room is never refused. There are these
   exceptions:
   - A count that a full table forgets, or that a restart does, starts again with a whole allowance.
   - With a limit over 4096, an answer may count for up to 1/4096 of the window, plus 1 ms, too
     long. So a network may be refused a little early, but never gets more than the limit.
   - Two counts become one if their secret 64-bit hashes collide, so each may be refused early.
   - An excess may count against the budget for up to a tenth of a window, plus 1 ms, too long.
2. Two addresses share a network exactly when they're of one family and their leading bits agree.
3. Of the answers refused for one network and response, exactly those whose refused count is a
   multiple of the slip ratio get a truncated reply. A ratio of zero sends none. It makes no
   difference whether the limit or the budget refused them.
4. A truncated reply carries no records, and is never larger than the query that it answers.
5. The table of counts never holds more than its configured number of entries.
6. A real client can always get its whole answer over a stream, whatever is forged in its name. No
   network ever holds more than its share of the stream slots, so one alone can't keep out another's
   clients by holding slots. A client may have to try again while two or more networks hold every
   slot, while busy clients hold its own network's share, or while connections come faster than the
   server can accept them, even if they're all from one address.
7. No datagram stops the server, and one that isn't a query gets no reply.
8. Once the server has started, no run of datagrams and no reload can use up its memory or take a
   stream away. It takes a zone, at the start or by a reload, only if that fits in half of the
   process's memory with a full table and any budget's networks, each at its largest. It never
   shrinks either table by itself, or forgets counts or spending early.
9. In any one window, a network that has a budget is never sent more bytes over UDP than its queries
   held plus its budget, whatever names are asked and however small the table of counts is. The one
   exception is spending that's forgotten: by a restart, or because the network was the least recent
   of `--budget-networks` when one more had to be remembered.
10. Every answer comes wholly from one zone, and a reload that fails changes no answer. A file that
    stays half written for the whole of a read counts as one zone.
11. A reload never renews an allowance or a budget.
12. A file with an unfinished last line, a stray CR or no bytes is never served, at the start or by
    a reload.
13. Once the server has begun to read its zone, SIGHUP never ends it.

## Other rules
- A count's number of refusals runs on for as long as it's in the table, through quiet spells and
  full answers, and starts again from zero if it's forgotten.
- A full table never refuses a new pair of network and answer. So a forger who goes round more pairs
  than the table holds is never refused by the limit, even if one victim is in every pair.
- An answer stops counting against the limit when it's exactly one window old, and setting the
  system's date moves no window.
- Every UDP query from a network that has a budget makes it the most recent, even if it's refused or
  has no excess. So it can push out another's spending without spending anything itself. A network
  with no budget, a datagram that isn't a query and a query over TCP never do.
- A budget of 0 is a budget, and `none` isn't. So if every range is `none` and there's no
  `--budget`, no memory is set aside for networks.
- A range holds only addresses of its own family. So neither `::/0` nor `::ffff:192.0.2.0/120` holds
  any IPv4 client, even of an IPv6 socket.
- A range is given twice even if it's spelled another way, or has another budget. An address with no
  `/` is a range of that one address, so it needs a prefix of 32 or 128.
- With `STET_MEMORY=0`, which turns the limit off, the table still has to fit in half of the
  machine's memory.
- Records are sent in the file's order, and a repeated line is sent twice. A name exists only if it
  has a line of its own.
- A zone file may begin with a byte order mark, but a file of only that mark has an unfinished line.
  Spaces at the ends of a text are dropped, and a text can't be empty.
- If only a file's status changes during a read, as by a rename, a link or a chmod, the same file is
  read again. It's refused if that happens in three reads running, since a write can look the same.
- The start takes a zone from a pipe, but a reload refuses any file that isn't a regular one.
- A TCP connection is closed after 30 s of silence, if a query takes over 10 s to arrive, or if a
  reply has to wait 10 s for the client to read. It has no longest life.
- There are at most two stream slots for each MB of memory. The share is the only limit on who holds
  them, so there's none for an address or an IPv6 /48.
- When every slot is taken, a newcomer may take the slot of any connection that's been silent for
  5 s, or else is closed with no reply. When its network has its share, the neighbor that makes way
  is the one that's been silent longest. That silence runs from when the last answer was sent, and
  part of a query doesn't break it.
- A connection that has ended gives way to a newcomer of its network at once. If the client closed
  it, that's from when the server sees the close, so one who comes back in the same instant may be
  turned away.
