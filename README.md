# resolver

A name server for a small lookup protocol, which is hard to use for reflecting floods. It answers
from a zone file, and counts the identical answers that it sends to each client network over UDP.
Over the limit it drops them, except that every nth gets a short truncated reply. That tells a real
client to ask again over TCP, which has no such limit. Each network can also be given a budget of
bytes, which holds whatever names are asked.

## Running it

    stet build
    tmp/main --listen 127.0.0.1:5300 --zone example.zone --limit 2 --window 1m

| Option | Default | Meaning |
|-|-|-|
| `--listen HOST:PORT` | required | The address for both UDP and TCP. `[::]:PORT` takes both families. |
| `--zone PATH` | required | The zone file, which is read at the start and at each SIGHUP. |
| `--limit N` | 5 | How many identical answers a network gets in any one window. |
| `--window TIME` | 1s | The length of the sliding window. |
| `--slip N` | 2 | Every nth refused answer gets a truncated reply. With 0, none does. |
| `--ipv4-prefix N` | 24 | How many leading bits make an IPv4 network. |
| `--ipv6-prefix N` | 56 | How many leading bits make an IPv6 network. |
| `--table-size N` | 100000 | The most counts to keep. Set it above the number that are in use in one window. |
| `--budget BYTES` | no budget | The most excess that a network is sent in any one window, from 0 to 2147483647. |
| `--budget-for RANGE=BYTES` | no ranges | The budget of each network in a range, or `none`. It may be repeated. |
| `--budget-networks N` | 10000 | The most networks whose spending is remembered. |

SIGHUP [reloads the zone](#changing-the-zone), and SIGTERM stops the server. It exits with 2 for a
bad option or zone file at the start, or if its tables don't fit in memory, and with 1 if it can't
listen, can't tell how much memory it has, or its UDP socket fails.

In another bash shell, ask four times over UDP, and then over TCP:

    exec 3<>/dev/udp/127.0.0.1/5300 4<>/dev/tcp/127.0.0.1/5300
    show() { echo "reply:$(timeout 1 dd bs=4098 count=1 status=none | od -An -tx1 -w32)"; }
    for i in 1 2 3 4; do printf 'Q\0\0\0\7\1www.example' >&3; show <&3; done
    printf '\0\21Q\0\0\0\7\1www.example' >&4; show <&4

Two are answered, one is dropped, one is truncated, and the stream gets the whole answer:

    reply: 52 00 00 00 07 00 00 04 c0 00 02 01 00 04 c0 00 02 02
    reply: 52 00 00 00 07 00 00 04 c0 00 02 01 00 04 c0 00 02 02
    reply:
    reply: 52 00 00 00 07 03
    reply: 00 12 52 00 00 00 07 00 00 04 c0 00 02 01 00 04 c0 00 02 02

## Changing the zone
Edit a copy in the same folder, rename that over the zone file, and send SIGHUP:

    cp example.zone example.zone.new
    $EDITOR example.zone.new
    mv example.zone.new example.zone
    kill -HUP $PID

Then look for the report on the server's standard error, which is like one of these:

    resolver: reloaded the zone
    resolver: the reload failed, so the old zone stays: line 3: the value isn't an address of that type

After the first, every query gets the new zone, over UDP and TCP. Until then, queries are answered
from the old one. Connections stay open, the options stay as they were, and counts and spending
carry on, so a forger gains no new allowance for an answer that hasn't changed, and no new budget.

- **You can signal a server that's still starting.** It starts as usual, and reloads after
  `listening on`. Only the instant of launch isn't covered: until the program's first step, which
  comes before it reads its options or its zone, SIGHUP still ends it.
- **After a failure, mend the file and send SIGHUP again.** The server keeps the old zone until
  then, but a restart would read the file as it is. It refuses a file that's missing, unreadable,
  not UTF-8 or 0 bytes long, that has a bad line, or that's
  [too large](#how-much-memory-it-needs). To empty the zone, leave a comment in the file.
- **If you edit in place, finish writing before you signal.** If a file is written while it's
  being read, at the start or in a reload, the server refuses it or serves one version whole,
  whatever its size and time are afterwards. To tell, it reads the file twice and compares the
  bytes, and watches the time of its last status change (ctime), which a writer can't put back.
  Renaming another file over it meanwhile isn't a failure, and has none of the risks below.
- **Some writes can't be noticed.** If the writer is paused for the whole of a read, the server
  takes the file as it stands, which may be a shorter zone or parts of two. The same goes for a
  write that moves none of the file's times, if both readings find the same bytes. Times may stand
  still for a memory mapping, for one long write that was already under way, or on a disk whose
  times are coarse or cached.
- **Signals that come close together may share one reload,** and one report. The file is always read
  after the last of them.

On one machine, a zone of 2,000,000 names took about 1.5 s to reload, and no answer was held up by
more than about 0.1 s.

## Choosing a budget
The limit doesn't stop a forger who goes round the zone's names, but a budget does. A reply's
*excess* is how many bytes larger it is than its query, if any. An answer is sent in full over UDP
only if its limit has room, and its excess fits in what's left of the network's budget. Otherwise
it's refused, and slips as usual. So in any one window, a victim is sent no more than the forger
sent, plus the budget. Those are the messages' bytes, without their UDP and IP headers. Truncated
replies, answers with no excess and answers over TCP cost nothing.

- **Start from your busiest real network.** Multiply its queries in one window by their usual
  excess, and add a tenth, since an excess may count for a tenth of a window, plus 1 ms, too long.
  Then leave room for bursts. 100 queries a second with an excess of 100 need at least
  `--budget 11100` with the default window.
- **Check what a victim could bear.** `--budget 20000` lets a forger gain 20 KB a second against
  each network. A longer window with a larger budget allows the same rate, in larger bursts.
- **Keep it above your largest excess,** which is at most 4089. An answer whose excess is over the
  budget is only ever sent over TCP.
- **Keep `--slip` above 0.** A forger can use up a network's budget, and a truncated reply is what
  sends its real clients to TCP. Each answer has its own refused count, so with `--slip 2` a client
  may have to ask more than once to get one. With `--slip 1` it never does.
- **Give large resolvers their own,** as in `--budget-for 192.0.0.0/16=50000` or
  `--budget-for 2001:db8::/48=none`. Each network in the range gets that much, in place of
  `--budget`, and `--limit` still applies. The longest matching range wins. A range can't be given
  twice, have a bit set past its length, or be longer than its family's prefix.
- **Set `--budget-networks` well above the networks that ask in one window,** forged ones included.
  When one more has to be remembered, the one that asked least recently starts again with a whole
  budget. So a forger can renew a victim's budget by sending that many queries from other networks.
  Keep the budget small beside the bytes in those, which are at least 7 each.

## How much memory it needs
Forged queries can fill the table, and give each count the limit's worth of answers to remember. So
the server refuses to start unless the zone and such a table fit in half of the process's memory,
and tells you the largest `--table-size` that would, if any. If any budget is set, the networks
whose spending is remembered have to fit in that half too. The other half is for streams.

The process's memory is what `STET_MEMORY` says, as in `STET_MEMORY=128M`, or else the container's
limit or the whole machine's. A MB is 1,048,576 bytes. The server needs twice the sum of these:
- 1 MB for the program.
- For each name and type in the zone, 512 bytes, and 3 for each byte of the name and of its answer.
  An answer is a reply's status and records, as in the protocol below.
- For each count of `--table-size`, 240 + 48 × R bytes. R is `--limit` rounded up to a power of two,
  but at least 4 and at most 8192.
- If any budget is set, 1536 bytes for each of `--budget-networks`, however large the budgets are.
- For each `--budget-for` after the first 100, 1024 bytes.

| `--limit` | 1 to 4 | 5 to 8 | 100 | 1000 | 4096 | over 4096 |
|-|-|-|-|-|-|-|
| One count, in bytes | 432 | 624 | 6384 | 49,392 | 196,848 | 393,456 |
| The largest table in 1024 MB with no budget, about | 1,240,000 | 858,000 | 83,900 | 10,800 | 2720 | 1360 |

So example.zone and the default options need 2 × (1,048,576 + 1812 + 100,000 × 624) bytes, which is
just over 121 MB. A budget adds 2 × 10,000 × 1536 bytes, which makes just over 150 MB. These figures
are cautious, and a flood usually takes little over half as much.

A reload takes a zone only if the server could have started with it, so leave room for the zone to
grow when you choose `--table-size`. It holds both zones for a while, so the sum above, with the old
zone's bytes added, also has to fit in three quarters of the memory. That's always so if the old
zone takes no more than a quarter. No line of the file, even a comment, may be over 1/256 of the
memory, which is at least 64 KB.

## Who gets a stream
There are as many stream slots as the process's files and memory allow, such as 160 with 256 files.
One network may hold half of them, rounded down, but at least one. A network is the same as for UDP,
and private and loopback addresses are treated like any other. A connection that would take its
network over that share is closed with no reply. But one of the network's that has stopped asking
or reading makes way for it within about 10 s.

Two or more networks together can still hold every slot, and busy clients can use up their own
network's share, for as long as they keep asking. And connections that come faster than the server
can accept them, even from one address, may delay those of other networks until they time out.

## The zone file
Each line is `NAME TYPE VALUE`, as in [example.zone](example.zone), or is blank, or begins with `#`.
The type is `ipv4`, `ipv6` or `text`, and a text is the rest of its line. A name is up to 255
letters, digits, `-` and `_`, with single dots between them, and its case is ignored.

Every line ends with a line feed, or with CR LF. A last line that doesn't is a bad line, even if
it's a comment or only spaces, since the file may have been cut short. A file that's cut exactly
between two lines looks like a shorter zone, and is still taken. A CR anywhere but right before a
line feed makes its line bad, even in a comment or a text. Lines are numbered by their line feeds.

A file of 0 bytes is refused, at the start as in a reload. One of only comments or blank lines is an
empty zone.

## The protocol
Numbers are big-endian. Over TCP, each message follows its size in two bytes.

    query:  'Q', id (4 bytes), type (1 byte), name
    reply:  'R', id (4 bytes), status (1 byte), records
    record: size (2 bytes), value

- The types are 1 for ipv4, 2 for ipv6 and 3 for text. An address is its 4 or 16 bytes.
- The statuses are 0 for found, 1 for no such name, 2 for no records of that type, and 3 for
  truncated. Only 0 has records. A reply has at most 4096 bytes.
- Anything that isn't a query gets no reply, and over TCP it closes the connection.

## What's proved, and what's tested
A *count* is the table's entry for one network and one answer. The rules about a count hold from
when it enters the table until it leaves, so one that's forgotten starts again with a whole
allowance.

Proved of the counts:
- No count lets more full answers through than the limit, in any period of a window's length.
- An answer is refused only if its network's budget has no room for it, or its count has had the
  limit's worth within the last window. With a limit over 4096, that period is longer by up to
  1/4096 of the window, plus 1 ms.
- A refused answer gets a truncated reply exactly when its refused count is a multiple of the slip
  ratio, and never if the ratio is 0.
- A network is an address with every bit past the prefix cleared. Two addresses share one exactly
  when they're of one family and their leading bits agree.
- One network and one answer always lead to the same count. Different ones share a count only if a
  64-bit SipHash collides, and its secret is 16 bytes from the system's random source. That a
  collision is rare and can't be aimed at is taken on trust.
- The table never holds more than its configured number of entries. A query leaves every other
  count as it was, except that a full table may forget one to make room for a new one.

Proved of the budgets, for as long as a network's spending is remembered:
- In any period of a window's length, a network that has a budget is sent no more bytes over UDP
  than its queries held plus that budget.
- The budget refuses an answer only if its excess, with that of the last 1.1 windows plus 1 ms,
  would be over the budget. It never refuses one that has no excess.
- A refused answer uses up neither the limit nor the budget, and adds one to its refused count.
- A network has the budget of the longest range that holds it, or else that of `--budget`.
- No more networks are remembered than `--budget-networks`, and only those that have a budget. A
  query leaves every other network's spending as it was, whatever it does to the counts, except that
  one may be forgotten when there's no room for a new one.

Proved of the zone file:
- The bytes that are read at the start become a zone only if there's at least one, the last is a
  line feed, and a line feed follows every CR. A reload goes a line at a time. It takes a line only
  if the same is so of that, and never makes a zone of no lines. That it goes through all of the
  file's lines is only tested.
- The server has begun to catch SIGHUP before it reads its options or opens the file.

Proved of reloading:
- Each answer, over UDP or TCP, is looked up in one zone, which is the one that's being served once
  its query has arrived.
- Only a reload changes the zone that's served. If it refuses the file, the zone stays as it was.
  Otherwise it swaps the new zone in, in one step. Either way, it then logs one line. That the new
  zone has all of the file's records is only tested.
- A reload never renews an allowance or a budget, as long as the loop that answers UDP keeps
  running. Only datagrams change that loop's counts and spending. That a reload doesn't restart the
  loop is only tested.
- Only SIGHUP starts a reload, and one that comes during a reload isn't counted as handled by it.
  That the server goes on reloading at every SIGHUP is only tested.

Proved of memory:
- The server listens, and makes its tables, only if it reckons that the zone, a full table and any
  budget's networks fit in half of the process's memory. The largest `--table-size` that it works
  out is exactly the largest that fits by that reckoning. That the reckoning is
  [the sum above](#how-much-memory-it-needs) is only tested.
- A reload takes a zone only if that fits in the same way, and both zones fit in three quarters.
- However large the limit is, a count keeps at most 4097 notes of when its answers were sent.
  However large its budget is, a network keeps at most 11 notes of its spending.
- A stream's limit on memory is no more than what's set aside for its slot.

Proved of the shares:
- A connection is answered only once it's been counted in its client's network. No network has more
  connections counted than its share, and one is counted until it has been closed.
- While a network is under its share, the share never turns its newcomers away. At its share, a
  newcomer replaces one of that network's connections that's noted as ended or as silent for 5 s,
  and is refused only if there's none. Who gets in when every slot is taken is only tested.
- A connection that's refused or replaced in that way is closed.

Proved of the messages:
- A message is taken as a query exactly when it has the form above, and its id, type and name are
  read from it as that says. A reply repeats the id.
- Each datagram that the server receives is judged once, by its sender's address, at a time that's
  read from the steady clock after it arrived, and with the counts and spending as the one before
  left them.
- Its reply, if it has one, is sent once and to that sender. No other datagram is ever sent.
- A datagram that isn't a query gets no reply, and no UDP reply is a query.
- A truncated reply carries no records, and is never larger than its query.
- The UDP loop ends only if receiving fails or it's told to stop. It can't panic, short of 2^63
  refusals in one count.
- Once a client has a stream, each query on it is sent its whole answer, once and in order, and
  nothing in between. That ends only at a message that isn't a query, or when a read or a write
  fails. That includes a timeout, a shutdown, and losing the slot to a newcomer.

The proofs stop at the sockets, and don't cover the time or the memory that's really used.

Only tested:
- Reading the options and their defaults, and that the limits and budgets use those values. That
  includes reading the ranges and refusing bad ones, and the figures 4096 and 4097 above.
- The rest of reading the zone file, including that a good one is taken and which line a refusal
  names. Also finding the right records, and laying them out in an answer.
- That a file which is written during a read is refused or served as one version, and that a rename
  over it isn't a failure. The two readings are compared by a 64-bit hash, which is trusted to
  differ.
- Which files a reload refuses, that it takes the others, and what its report says. Also that
  queries are answered meanwhile, that connections stay open, and that a SIGHUP during the start
  gets its reload.
- That the count which a full table forgets is the one that was least recently asked for, and
  that the network which is forgotten is the one that asked least recently.
- That an IPv4 client of an IPv6 socket counts as IPv4.
- That a client can get a stream: during a UDP flood, while other streams keep the server busy, and
  within about 10 s when every slot is held by clients that have stopped asking or are blocked by
  unread answers.
- That the share is worked out from the real number of slots, that each connection's silence and
  ending are noted, and so that one network can't keep another off the stream by holding slots.
- That a full table of the largest size, and a budget's networks, leave the streams their memory,
  and that a server with room starts. The reckoning's figures come from measuring the built program
  by hand.
- That a reload leaves the streams their memory too, however large the file is, and that a slow
  client doesn't keep an old zone in memory.
- That a stream never needs more memory than its limit, and isn't cut off for what others use.
- A stream's timeouts, shutting down, and the exit codes.

The tests compare the limiter, the budgets and the zone with plain models, and run the whole server
on a simulated network. The scripts in test/ try the built program on real sockets: under a flood
(run.stet), over IPv6 (ipv6.stet), with every stream slot taken (slots.stet), with one network
after them all (share.stet), with a busy core (busy.stet), with signals that race with queries and
writes (reload.stet), with a large zone that's changed as it's read (zone_file.stet), and with
little memory and full tables (table.stet and memory.stet).
