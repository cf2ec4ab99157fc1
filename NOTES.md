# Notes

## Open questions about the spec
- **When does a refused count start again?** The spec doesn't say. Here it runs for as long as its
  entry is in the table, through quiet spells and full answers. If it started again with each
  window, a client that's refused once in each window would never be told to use the stream.
- **What gives way when the table is full?** The entry that was least recently asked for is
  forgotten, and starts again with a whole allowance and a refused count of zero. So the table's
  bound wins over rules 1 and 3. A forger has to send a whole table's worth of other queries, and
  none for the victim, to win one more allowance.
- **When are two answers identical?** Here, when their bytes are the same apart from the id. A reply
  doesn't repeat the name, so all unknown names share one count, and so do names with the same
  records. Otherwise a forger could get around the limit by making names up.

## Rules that must always hold
1. Over UDP, no network is sent the same answer more often than the limit in any one window, and an
   answer that's within the limit is never refused.
2. Two addresses share a network exactly when they're of one family and their leading bits agree.
3. Of the answers refused for one network and response, exactly those whose refused count is a
   multiple of the slip ratio get a truncated reply. A ratio of zero sends none.
4. A truncated reply carries no records, and is never larger than the query that it answers.
5. The table of counts never holds more than its configured number of entries.
6. A real client can always get its whole answer over a stream, whatever is forged in its name.
7. No datagram stops the server, and one that isn't a query gets no reply.
