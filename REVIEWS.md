# Reviews
These describe the program as it was. Gaps 2, 7, 11, 13 and 14 have since been mended, apart from
the cases that README.md names, and NOTES.md now allows for 10.

## 2027-01-07, at 41d849e
**No bug found.** All of this was tried on the built program, over loopback.

- 32 odd zone files, each at the start and by a reload, with the same verdict and answers both ways:
  byte order marks, CR LF, NULs, UTF-16, `#` in a value, and texts of 4088 and 4089 bytes.
- The zone's folder swapped or made again, links to the file or its folder repointed, and the file
  turned into a pipe, a device, a folder or a loop of links. A rename, removal, append and SIGTERM
  in the middle of a reload. 6000 reloads in a row, with no growth in memory or open files.
- 2400 random queries against a separate model of the limit, slip, budget and both tables, with good
  and bad reloads among them. Datagrams of 0 to 60,261 bytes, and the options at their extremes.
- Reloads during a UDP flood, 200 busy streams and storms of connections. Reloads of zones of many
  shapes in 16 and 64 MB, with a full table and every slot held by a late reader: none was cut off.
  2,000,000 names reloaded in 2 s, and no answer waited more than 0.13 s.

Not tried: IPv6 clients, a file without read permission, and a container's memory limit.

### Gaps for the owner to decide
Each was seen, and could hurt a user. README.md or NOTES.md allows for the first seven.

1. **With no budget, which is the default, going round the names avoids the limit.** With 200 texts
   of 4000 bytes, 9450 bytes of queries got one network 4,008,000 bytes in 0.05 s.
2. **A half-written file is served as a success.** With `www.example ipv4 192.0.2.123` cut one digit
   short in place, SIGHUP reported "reloaded the zone". The answer was 192.0.2.12, and the next
   line's name was gone.
3. **Two networks can keep everyone else off TCP.** With 256 files, they held all 160 slots by
   asking every 2 s, and a third was turned away six times out of six. With the default prefixes,
   one IPv6 /48 is 256 networks.
4. **A real client may never be told to use TCP.** With the default `--slip 2` and the limit used
   up, a client whose queries alternated with a neighbor's got nothing ten times out of ten, and the
   neighbor got every truncated reply. SPEC.md's rule requires this, and `--slip 1` avoids it.
5. **Queries from other networks renew an allowance or a budget.** With `--table-size 100
   --window 1m`, a victim got 100 identical answers and not 5. With `--budget 20000 --window 1m
   --limit 1000`, it got 48,096 bytes in 1.5 s, though each renewal took 10,000 queries.
6. **A server may be unable to reload the file that it started with,** and the operator isn't told
   until the first SIGHUP. 100,000 names with `STET_MEMORY=128M --table-size 1000` started, but the
   unchanged file "doesn't fit in memory". The process was using 35 MB.
7. **A restart takes the 0-byte file that a reload refuses.** It gives no warning, and answers "no
   such name" to everything.
8. **Starting can take more memory than README.md's sum.** With `STET_MEMORY=128M --table-size 100`,
   a 130 MB file of commented-out records peaked at 194 MB at the start, and under 4 MB in a reload.
   Both succeeded here, but in a container of that size a restart presumably wouldn't.
9. **With very few files, a storm of connections can make a reload fail.** It's reported as "too
   many files are open", and the old zone stays. That was 7 reloads of 521 with `ulimit -n 64`, and
   none of thousands with 256 or 1024.

## 2027-01-07, at 0be350e
**No bug found.** This looked where the review above didn't, on the built program, over loopback.

- SIGHUP under `nohup`, and with the signal ignored or blocked at the start. A file without read
  permission, and a client at `::1` with a limit and a range's budget.
- Forged senders that can't be answered: port 0, a broadcast address and the server itself. Floods
  of empty, oversized and other datagrams that aren't queries.
- 2500 batches of up to 20,000 queries on a stream, ending in a half-close, half a query or garbage,
  with every byte compared. Ids that look like HTTP, TLS or STUN, with names of every length.
- The stream's timeouts and the sliding window by the real clock, slow readers, every slot held with
  answers unread, and a stop and restart with answers owed. Beside 7000 busy streams, no datagram
  was lost, and 100,000 names reloaded in 0.2 s.
- About 1250 spellings of addresses against `inet_pton`, a zone of 60,000 lines of mixed line endings
  and non-ASCII text, odd spellings of the options, and 40,000 ranges.

Not tried: listening on `0.0.0.0` or `[::]`, IPv6 clients of several networks, a link that's slow or
loses packets, and a container's memory limit.

### More gaps for the owner to decide
Each was seen. In 10 and 11, NOTES.md promises more than the program does. README.md or NOTES.md
allows for 12 and 13.

10. **One address can crowd others off TCP by connecting fast enough,** despite rule 9's last
    sentence. While one connected and reset about 150,000 times a second, the system's queue of new
    connections stayed full, and 33 of 80 tries from another network timed out after 5 s. About
    67,000 a second from one network did the same, but 20,000 held nobody up. Open streams and UDP
    were still answered, and nothing was logged. It's a gap and not a bug, since it takes more
    connections than the server's core can accept.
11. **A write that keeps the file's size and time can give an answer from two zones.** Two files of
    one size and time had www as 192.0.2.1 and 198.51.100.1, and as 192.0.2.2 and 198.51.100.2, with
    1,000,000 lines between. During a reload of the first, `dd conv=notrunc` wrote the second over
    it and `touch -r` put the time back. The report was "reloaded the zone", and www was 192.0.2.1
    and 198.51.100.2 until the next SIGHUP. NOTES.md says that a file that's written meanwhile is
    refused, and README.md only that one whose size or time changes is. `cp` and `cp -p` were
    refused, eight times out of eight.
12. **One address can leave its neighbors with no answer at all.** With 256 files, `--slip 1` and
    `--window 1m`, 127.2.0.1 used up the limit, and held the network's 80 slots by asking every 2 s.
    Ten times out of ten, 127.2.0.2 was told to use TCP, and was then turned away there.
13. **A SIGHUP while the server is starting kills it,** with no message. With 1,000,000 names, one
    that was sent 0.2 s after the start did. So a zone update that meets a restart can stop it.
14. **A file whose lines end in CR alone is taken as one line, with no warning.** example.zone saved
    that way is all one comment, so the report was "reloaded the zone" and www.example was gone. If
    the first line is a text, the later lines are served as part of it.
