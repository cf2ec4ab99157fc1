# resolver

This is a name server for a small lookup protocol. It answers queries from a zone file, over UDP and
TCP, and it's built to be hard to use for reflecting floods. In such a flood, a forger sends small
UDP queries in a victim's name, so that the larger answers go to the victim.

The server groups its clients into *networks* by the leading bits of their addresses, and has two
ways to hold down what a network is sent over UDP:

- **The limit** is how many identical answers a network gets in a sliding window of time. Answers
  are identical if they have the same status and records, so all unknown names have one answer. For
  each network and answer, the server keeps a *count* of what it has sent and refused. The counts
  are in a table of a fixed size.
- **A budget,** if you set one, is how much *excess* a network gets in a window, whatever names are
  asked. A reply's excess is how many bytes larger it is than its query, if any. The excess that a
  network has had lately is its *spending*.

Most refused answers are dropped, but every nth *slips* out as a short truncated reply. That tells a
real client to ask again over a *stream*, or TCP connection, which has no limit or budget.

## Running it
In bash, from the project's folder, build the server and start it on a copy of the example zone:

    stet build
    cp example.zone tmp/demo.zone
    tmp/main --listen 127.0.0.1:5300 --zone tmp/demo.zone --limit 2 --window 1m &
    server_pid=$!
    sleep 1

It prints `listening on 127.0.0.1:5300`. In the same shell, ask for the IPv4 addresses of
www.example four times over UDP, and then once over TCP:

    exec 3<>/dev/udp/127.0.0.1/5300 4<>/dev/tcp/127.0.0.1/5300
    show() { echo "reply:$(timeout 1 dd bs=4098 count=1 status=none | od -An -tx1 -w32)"; }
    for i in 1 2 3 4; do printf 'Q\0\0\0\7\1www.example' >&3; show <&3; done
    printf '\0\21Q\0\0\0\7\1www.example' >&4; show <&4

Two are answered, one is dropped, one is truncated, and the stream gets the whole answer. The bytes
are explained under [the protocol](#the-protocol).

    reply: 52 00 00 00 07 00 00 04 c0 00 02 01 00 04 c0 00 02 02
    reply: 52 00 00 00 07 00 00 04 c0 00 02 01 00 04 c0 00 02 02
    reply:
    reply: 52 00 00 00 07 03
    reply: 00 12 52 00 00 00 07 00 00 04 c0 00 02 01 00 04 c0 00 02 02

To [change the zone](#changing-the-zone), rename an edited copy over the file and send SIGHUP. This
changes the second address to 192.0.2.3, asks again, and then stops the server with SIGTERM:

    sed s/192.0.2.2/192.0.2.3/ tmp/demo.zone > tmp/demo.zone.new
    mv tmp/demo.zone.new tmp/demo.zone
    kill -HUP $server_pid
    sleep 1
    printf 'Q\0\0\0\7\1www.example' >&3; show <&3
    kill $server_pid

The server reports the reload. The answer is a new one, so it has a count of its own, and is sent:

    resolver: reloaded the zone
    reply: 52 00 00 00 07 00 00 04 c0 00 02 01 00 04 c0 00 02 03

## Options

| Option | Default | Meaning |
|-|-|-|
| `--listen HOST:PORT` | required | The address for both UDP and TCP, whose port can't be 0. `[::]:PORT` takes both families, and its IPv4 clients count as IPv4. |
| `--zone PATH` | required | The zone file, which is read at the start and at each SIGHUP. |
| `--limit N` | 5 | How many identical answers a network gets in any one window. It's at least 1. |
| `--window TIME` | 1s | The length of the sliding window. |
| `--slip N` | 2 | Of the answers that a count refuses, every nth gets a truncated reply. With 0, none does. |
| `--ipv4-prefix N` | 24 | How many leading bits make an IPv4 network. |
| `--ipv6-prefix N` | 56 | How many leading bits make an IPv6 network. |
| `--table-size N` | 100000 | The most counts to keep. A full table forgets the one that was least recently asked for, so set it above the number that are in use in one window. |
| `--budget BYTES` | no budget | The most excess that a network is sent in any one window, from 0 to 2147483647. |
| `--budget-for RANGE=BYTES` | no ranges | The budget of each network in a range, or `none`. It may be repeated. |
| `--budget-networks N` | 10000 | The most networks whose spending is remembered. |

The server exits with 2 for a bad option or zone file at the start, or if its tables don't fit in
memory. It exits with 1 if it can't listen, can't tell how much memory it has, or its UDP socket
fails.

## The zone file
Each line is `NAME TYPE VALUE`, as in [example.zone](example.zone), or is blank, or begins with `#`.
The type is `ipv4`, `ipv6` or `text`, and a text is the rest of its line. A name is up to 255
letters, digits, `-` and `_`, with single dots between them, and its case is ignored. The records of
one name and type have to fit in one reply. The file is UTF-8, and it's refused if any line is bad.

Every line ends with a line feed, or with CR LF. A last line that doesn't is a bad line, even if
it's a comment or only spaces, since the file may have been cut short. A file that's cut exactly
between two lines looks like a shorter zone, and is still taken. A CR anywhere but right before a
line feed makes its line bad, even in a comment or a text. Lines are numbered by their line feeds.

A file of 0 bytes is refused, at the start as in a reload. One of only comments or blank lines is an
empty zone.

## Changing the zone
Edit a copy in the same folder, rename that over the zone file, and send SIGHUP, as in the example
above. Each reload is reported in one line on the server's standard error, like one of these:

    resolver: reloaded the zone
    resolver: the reload failed, so the old zone stays: line 3: the value isn't an address of that type

After the first, every query gets the new zone, over UDP and TCP. Until then, queries are answered
from the old one. Connections stay open, the options stay as they were, and counts and spending
carry on, so a forger gains no new allowance for an answer that hasn't changed, and no new budget.

- **You can signal a server that's still starting.** It starts as usual, and reloads after
  `listening on`. Only the instant of launch isn't covered: until the program's first step, which
  comes before it reads its options or its zone, SIGHUP still ends it.
- **After a failure, mend the file and send SIGHUP again.** The server keeps the old zone until
  then, but a restart would read the file as it is. It refuses a file that's missing, unreadable,
  not UTF-8 or 0 bytes long, that has a bad line, or that's
  [too large](#how-much-memory-it-needs). To empty the zone, leave a comment in the file.
- **If you edit in place, finish writing before you signal.** If a file is written while it's
  being read, at the start or in a reload, the server refuses it or serves one version whole,
  whatever its size and time are afterwards. To tell, it reads the file twice and compares the
  bytes, and watches the time of its last status change (ctime), which a writer can't put back.
  Renaming another file over it meanwhile isn't a failure, and has none of the risks below.
- **Some writes can't be noticed.** If the writer is paused for the whole of a read, the server
  takes the file as it stands, which may be a shorter zone or parts of two. The same goes for a
  write that moves none of the file's times, if both readings find the same bytes. Times may stand
  still for a memory mapping, for one long write that was already under way, or on a disk whose
  times are coarse or cached.
- **Signals that come close together may share one reload,** and one report. The file is always read
  after the last of them.

On one machine, a zone of 2,000,000 names took about 1.5 s to reload, and no answer was held up by
more than about 0.1 s.

## Choosing a budget
The limit doesn't stop a forger who goes round the zone's names, but a budget does. An answer is
sent in full over UDP only if its limit has room, and its excess fits in what's left of the
network's budget. Otherwise it's refused, and slips as usual. So in any one window, a victim is sent
no more than the forger sent, plus the budget. Those are the messages' bytes, without their UDP and
IP headers. Truncated replies, answers with no excess and answers over TCP cost nothing.

- **Start from your busiest real network.** Multiply its queries in one window by their usual
  excess, and add a tenth, since an excess may count for a tenth of a window, plus 1 ms, too long.
  Then leave room for bursts. 100 queries a second with an excess of 100 need at least
  `--budget 11100` with the default window.
- **Check what a victim could bear.** `--budget 20000` lets a forger gain 20 KB a second against
  each network. A longer window with a larger budget allows the same rate, in larger bursts.
- **Keep it above your largest excess,** which is at most 4089. An answer whose excess is over the
  budget is only ever sent over TCP.
- **Keep `--slip` above 0.** A forger can use up a network's budget, and a truncated reply is what
  sends its real clients to TCP. With `--slip 2` a client may have to ask more than once to get one,
  and may never get one if its queries alternate with a neighbor's. With `--slip 1` it always does.
- **Give large resolvers their own,** as in `--budget-for 192.0.0.0/16=50000` or
  `--budget-for 2001:db8::/48=none`. Each network in the range gets that much, in place of
  `--budget`, and `--limit` still applies. The longest matching range wins. A range can't be given
  twice, have a bit set past its length, or be longer than its family's prefix.
- **Set `--budget-networks` well above the networks that ask in one window,** forged ones included.
  When one more has to be remembered, the one that asked least recently starts again with a whole
  budget. So a forger can renew a victim's budget by sending that many queries from other networks.
  Keep the budget small beside the bytes in those, which are at least 7 each.

## How much memory it needs
Forged queries can fill the table, and give each count the limit's worth of answers to remember. So
the server refuses to start unless the zone and such a table fit in half of the process's memory,
and tells you the largest `--table-size` that would, if any. If any budget is set, the networks
whose spending is remembered have to fit in that half too. The other half is for streams.

The process's memory is what `STET_MEMORY` says, as in `STET_MEMORY=128M`, or else the container's
limit or the whole machine's. A MB is 1,048,576 bytes. The server needs twice the sum of these:
- 1 MB for the program.
- For each name and type in the zone, 512 bytes, and 3 for each byte of the name and of its answer.
  An answer is a reply's status and records, as in the protocol below.
- For each count of `--table-size`, 240 + 48 × R bytes. R is `--limit` rounded up to a power of two,
  but at least 4 and at most 8192.
- If any budget is set, 1536 bytes for each of `--budget-networks`, however large the budgets are.
- For each `--budget-for` after the first 100, even if it's `none`, 1024 bytes.

| `--limit` | 1 to 4 | 5 to 8 | 100 | 1000 | 4096 | over 4096 |
|-|-|-|-|-|-|-|
| One count, in bytes | 432 | 624 | 6384 | 49,392 | 196,848 | 393,456 |
| The largest table in 1024 MB with no budget, about | 1,240,000 | 858,000 | 83,900 | 10,800 | 2720 | 1360 |

So example.zone and the default options need 2 × (1,048,576 + 1812 + 100,000 × 624) bytes, which is
just over 121 MB. A budget adds 2 × 10,000 × 1536 bytes, which makes just over 150 MB. These figures
are cautious, and a flood usually takes little over half as much. The sum leaves out the zone file
itself, which the start holds whole while it reads it, comments and all.

A reload takes a zone only if the server could have started with it, so leave room for the zone to
grow when you choose `--table-size`. It holds both zones for a while, so the sum above, with the old
zone's bytes added, also has to fit in three quarters of the memory. That's always so if the old
zone takes no more than a quarter. No line of the file, even a comment, may be over 1/256 of the
memory, which is at least 64 KB. So the server may start with a file that a reload would refuse.

## Who gets a stream
There are as many stream slots as the process's files and memory allow, such as 160 with 256 files.
One network may hold half of them, rounded down, but at least one. A network is the same as for UDP,
and private and loopback addresses are treated like any other. A connection that would take its
network over that share is closed with no reply. But one of the network's that has stopped asking
or reading makes way for it within about 10 s.

Two or more networks together can still hold every slot, and busy clients can use up their own
network's share, for as long as they keep asking. And connections that come faster than the server
can accept them, even from one address, may delay those of other networks until they time out. With
a limit of very few open files, such as 64, they can also make a reload fail to open the zone file.

## The protocol
Numbers are big-endian. Over TCP, each message follows its size in two bytes.

    query:  'Q', id (4 bytes), type (1 byte), name
    reply:  'R', id (4 bytes), status (1 byte), records
    record: size (2 bytes), value

- The types are 1 for ipv4, 2 for ipv6 and 3 for text. An address is its 4 or 16 bytes.
- The statuses are 0 for found, 1 for no such name, 2 for no records of that type, and 3 for
  truncated. Only 0 has records. A reply has at most 4096 bytes.
- Anything that isn't a query gets no reply, and over TCP it closes the connection.

## What's proved, and what's tested
In short, the defense against floods is proved, for every run of queries. No network gets more than
its limit or its budget, for as long as the server remembers it. Refused answers slip exactly as the
ratio says, and the tables never outgrow their sizes. A reload swaps the zone in one step or not at
all.

Reading the options, most of reading the zone file, and finding the right records are only tested.
So is all that depends on real time or real memory, such as that a client can get a stream during a
flood. The proofs stop at the sockets. The rest of this section says where the line falls.

### The limit
It's proved that no count lets more full answers through than the limit, in any period of a window's
length. An answer is refused only if the budget has no room for it, or its count has had the limit's
worth within the last window. With a limit over 4096, that period is longer by up to 1/4096 of the
window, plus 1 ms. A count's refusals slip exactly at the multiples of the slip ratio, and never if
that's 0. This holds for as long as the count is in the table. A query leaves the other counts as
they were, except that a full table may forget one.

It's also proved that a network is an address with every bit past the prefix cleared, so two
addresses of one family share a network exactly when their leading bits agree. One network and one
answer always lead to the same count. Different ones share a count only if a 64-bit SipHash with a
random secret collides, and we take it on trust that a forger can't aim at that.

Which count a full table forgets is only tested. So is treating an IPv4 client of an IPv6 socket as
IPv4, and so are the options' values reaching the limit and the budgets, and the figure 4096.

### The budgets
It's proved that in any period of a window's length, a network that has a budget is sent no more
bytes over UDP than its queries held plus that budget. The budget refuses an answer only if its
excess, with that of the last 1.1 windows plus 1 ms, would be over the budget, and never refuses one
with no excess. A refused answer uses up neither the limit nor the budget. A network has the budget
of the longest range that holds it, or else that of `--budget`. This holds for as long as its
spending is remembered. Only networks with a budget are remembered, and one is forgotten only when
there's no room for another, whatever happens to the counts.

Which network is forgotten is only tested, and so are reading the ranges and refusing bad ones.

### Messages
It's proved that a message is taken as a query exactly when it has the protocol's form, and that a
reply repeats its id. Each datagram is judged once, by its sender's address and the steady clock.
Its reply, if any, goes once to that sender, and no other datagram is ever sent. One that isn't a
query gets no reply, and no UDP reply is a query. A truncated reply has no records, and is never
larger than its query. No datagram ends the UDP loop or makes it panic, short of 2^63 refusals in
one count. On a stream, each query is sent its whole answer, once and in order, until a message
isn't a query or the connection fails, as it does at a timeout, a shutdown or the loss of its slot.

Finding the right records and laying them out in an answer are only tested. So are a stream's
timeouts, shutting down and the exit codes.

### The zone file and reloading
It's proved that the bytes read at the start never become a zone if there are none, or if they have
an unfinished last line or a stray CR. A reload never takes such a line, or makes a zone of no
lines. Each answer is looked up in the one zone that's being served once its query has arrived. Only
a reload changes that zone, and only SIGHUP starts a reload. It swaps the new zone in or leaves the
old one, and then logs one line. A signal during a reload isn't counted as handled by it, and SIGHUP
is caught before the options are read. A reload never renews an allowance or a budget, as long as
the UDP loop keeps running.

The rest is only tested. The tests show that a good file is taken with all of its lines, and what a
refusal says. They show that a file that's written during a read is refused or served as one
version, trusting a 64-bit hash to tell two readings apart. They also show that every SIGHUP gets
its reload, even during the start, and that the UDP loop and the streams carry on through one.

### Memory
It's proved that the server listens, or takes a new zone, only if it reckons that everything fits in
half of the memory, and for a reload that both zones fit in three quarters. The largest
`--table-size` that it works out is exactly the largest that fits by that reckoning. What a count or
a network's spending remembers has a bound, however large the limit or the budget is. No stream is
allowed more memory than is set aside for its slot.

It's only tested that the reckoning is [the sum above](#how-much-memory-it-needs), whose figures
were measured by hand, and that a server with room starts. It's also only tested that full tables,
reloads and slow clients really leave each stream the memory that it needs.

### Who gets a stream
It's proved that a connection is answered only once it's counted in its network's share, that it's
counted until it's closed, and that no network has more counted than its share. The share never
turns away a network that's under it. At its share, a newcomer replaces a neighbor that's noted as
ended or as silent for 5 s, and is refused only if there's none. The one that loses is closed.

It's only tested that the share comes from the real number of slots, and that silence and endings
are noted. It's also only tested that a client gets a stream during a flood or on a busy server, and
within about 10 s when every slot is held by clients that have stopped asking or reading.

### Running the checks
`stet prove --thorough` checks the proofs, and `stet test --thorough --scripts` runs the tests. They
compare the limit, the budgets and the zone with plain models, run the whole server on a simulated
network, and try the built program on real sockets. [AGENTS.md](AGENTS.md) says where each is.
