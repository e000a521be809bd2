# Notes

## Open questions about the spec
None.

## Rules that must always hold
1. A sentence with a bad checksum is never forwarded, and good ones go out byte for byte.
2. A multipart report is delivered whole, with nothing between its parts, or dropped whole.
3. A chatty instrument can't crowd out a listener's higher-priority readings.
4. A listener gets only the types that it chose, and no faster than the rate that it chose.
5. A waiting reading gives way only to a newer reading of the same thing, or to a switch in its
   group. A distress call is never mistaken for a stale reading.
6. What a device repeats after it was just sent it goes no further, and nobody is sent their own
   sentence.
7. A distress report never waits behind, or is dropped in favor of, an ordinary report waiting from
   the same connection at the same priority.
8. A multipart report never starts on a listener's line if it would take over two seconds and the
   listener ranks another type above it. That goes for a distress report too.
9. A report of a group's type never starts on a listener's line unless it came from that group's
   active port.
10. A healthy active port never gives way to one listed after it, and an unhealthy port never takes
    over.
11. No group or switch holds back or drops a report of a type outside that group, such as a distress
    call. A switch's notice is an ordinary TXT, though, which takes turns and room like any other.
12. No report is dropped for its age before it has waited its listener's limit, and a distress
    report never is.
13. A report that's dropped for one listener's limit still waits for the others.
14. Connecting again and again gains a port's ended connections no more than one instrument's share
    of a line or its room.
15. A waiting reading never gives way to one from a connection that was opened before its own.

## Other rules that a user would notice
- The hub only accepts connections, and never makes one. Each starts with its port's choice, from
  the owner's file, and a listener that's able to can send its own.
- Priorities are strict. If higher ones fill a line, lower ones get nothing. Capacity is shared out
  among the instruments at one priority. Each open connection is one, and so are all of a port's
  ended connections together, which the rules below treat as one connection.
- Of what a port's ended connections left, distress reports go first and are lost last. The rest go
  in the order that they came, even after a new choice, except that a reading has the place of a
  stale one that it replaced or dropped, if that's earlier.
- A connection that ends adds no turns to those that its port's ended connections have earned. A
  reading that drops the last thing that they left takes their turns over.
- A sentence needs a checksum, in either case, ends with CR LF or LF, and has at most 512 bytes.
- `$` and `!` always begin a sentence, so neither can be inside one, and nor can `*` or a control
  character. Bytes between sentences are skipped, including TAG blocks.
- The multipart types are listed in src/multipart.stet. A report has at most 99 parts, which come
  in order from one connection, at most 5 seconds apart. A connection may have 32 unfinished, and
  32 more that are echoes so far.
- A report is dropped without a word if it has over 99 parts, or if a later part leaves its id
  empty. The parts of a type that isn't listed go out one by one.
- A sentence of a multipart type whose total doesn't read as 2 or more is dropped without a word if
  its part number is 2 or more, or is 1 with a total that's neither 0 nor 1. It completes, replaces
  and displaces nothing, not even an unfinished report. Any other goes out alone. A total or a part
  number reads only if it's all digits, so `2.0` and `+2` count as empty.
- A VER has its total in field 1, its number in field 2 and its id in field 10.
- A damaged sentence drops all of its talker's unfinished reports, since it may have been a part.
  So does a stray line that ends in a checksum, which is a sentence that has lost its start.
- A GSV part whose count of satellites (field 3, as written) differs from an earlier part's is
  dropped with the parts before it. An empty count agrees with any, and a part 1 begins afresh.
- A multipart report is too long for a listener if it has more bytes than twice the listener's rate,
  unless the choice ranks nothing above its type. It's dropped for that listener, even if it's a
  distress report, and replaces and displaces nothing. A new choice judges what's waiting in the
  same way. Each connection's first such drop is logged, with its port and the type.
- A group's port is healthy while its latest key report was good and came at most the timeout ago.
  Other types, damaged sentences, echoes and hanging up change nothing. A GGA's field 6 is read as a
  number, so `01` is good. At start-up the first port is active, as if it had just sent a good one.
- The active port changes only when a listed port sends a key report, which is counted first. If
  the active port then isn't healthy, the first healthy one takes over, if any. Otherwise the sender
  does, if it's listed earlier and has been healthy for the recovery time. That starts again after a
  bad key report or a gap of more than the timeout.
- A report of a group's type is judged once it's whole and any switch has been made, even if its
  first parts came earlier. Unless its port is then active, it's dropped for good, and replaces and
  displaces nothing. The first that a connection sends for a group that doesn't list its port is
  logged, once for all groups.
- A switch drops all that waits of the group's types, even from a connection that has ended. A
  report that's on a line finishes.
- The notices of all groups come from one instrument, the hub, so they keep their order. They go to
  the new port's devices too. One may come before or after the report that caused it.
- A DSC call doesn't wait for the DSE that may follow it, so a lost DSE can't lose a distress call.
- The readings are listed in src/readings.stet. One replaces another only if it has the same
  connection, talker, type and subject, such as the same engine or AIS vessel. An AIS distress
  beacon's position isn't treated as a reading. Every XDR is one, even a switch's.
- A reading also drops any waiting one of its talker, type and subject that came by an earlier
  connection to the same port that has since ended, even one that waits for the new connection
  itself. It then queues as usual while its own connection is open, and all else from the ended one
  is still delivered. Connections that are open as far as the hub knows, or are on other ports, are
  separate instruments.
- Where a port's ended connections left several readings of one talker, type and subject, only the
  last-opened connection's stays, unless it had already expired.
- A report expires for a listener once it has waited longer than the port's `max_wait_seconds`,
  unless it's a distress report or the hub's reply. On a port without that setting only readings
  expire, after 30 seconds. An expired report is dropped without a word, and from then on has no
  place, room or turns.
- A wait is counted from when the report is whole, leaving out what was then on the line, until it
  starts on the line. A reading that replaces another has its own wait. A new choice keeps the
  port's limit, and starts no wait again.
- A distress report is a DSC, DSE or MOB, or any VDM or VDO message whose MMSI begins with 97. It
  keeps its type's priority. There it goes ahead of all that its connection has waiting, except
  earlier distress reports. Its connection gets no larger share for it.
- When a priority's 64 KiB is full, the connection with the most waiting there loses its oldest
  ordinary report, which is the first in line, or if it has none there its oldest distress report.
- An echo has the type and fields of a sentence that the same connection was sent, whatever its
  talker. It counts as one for twice its report's time on the line, and 5 seconds more. A repeat
  that's later than that, has other fields or comes by another connection is forwarded.
- In an echo of a type that's always a reading, numbers are compared by their exact value, so `-0`
  equals `.0`. A number is one or more digits, with an optional sign in front and at most one point.
  Other fields and types are compared as written.
- An echo isn't told from agreement, so a device's own reading is dropped if it was just sent the
  same.
- A multipart report is an echo if all its parts are, even of different reports. An echo may come
  between the parts of the device's own report.
- A device's own report may share parts with what it was just sent. It's dropped if another report
  of its talker, type and id is under way at any time between a shared part and the part before, or
  before its first new part. A report that's cut short is under way for 5 seconds, unless both are
  plainly the device's own.
- A connection's first echo and its first damaged sentence are logged.
- A listener that has over a second's worth or 8 KiB unacknowledged is sent no more until it
  catches up. Its reports wait in the hub, where they can still be replaced and overtaken.
- If a listener stalls in the middle of a report that's too large for the network's buffers, which
  takes tens of KiB, the hub doesn't hear it meanwhile. After 60 seconds its connection is reset,
  with the report cut short and what it said unheard.
- A report is sent to a listener once at most. One talker's reports at one priority keep their
  order, except that a reading takes its stale one's place in the line, and distress goes first.
- A new choice keeps what's waiting if it's still wanted, as far as its new priority has room. Where
  it merges priorities, a talker's distress reports go first, in the order that they came, and then
  its reports from the higher priority. Talkers keep the turns that they've earned at each priority.
- Only the latest request is sure to be answered. PMUXS and PMUXR sentences are never forwarded.
- A port takes 32 connections. A silent one stays open, and one that closes its sending side ends.
  What a device said before it hung up is still passed on, under the usual rules.
- A listener gets nothing from before it connected, and what's waiting is lost at a shutdown.
