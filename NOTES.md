# Notes
README.md explains the words that are used here.

## Open questions about the spec
None.

## Rules that must always hold
1. A sentence with a bad checksum is never forwarded, and good ones go out byte for byte.
2. A multipart report is delivered whole, with nothing between its parts, or dropped whole.
3. A chatty instrument can't crowd out a listener's higher-priority readings.
4. A listener gets only the types that it chose, and no faster than the rate that it chose.
5. A waiting reading gives way only to a newer reading of the same thing, or to a switch in its
   group, and never to one from a connection that was opened before its own. A distress call is
   never mistaken for a stale reading.
6. What a device repeats after it was just sent it goes no further, and nobody is sent their own
   sentence.
7. A distress report never waits behind, or is dropped in favor of, an ordinary report waiting from
   the same sender at the same priority.
8. A multipart report never starts on a listener's line if it would take over two seconds and the
   listener ranks another type above it. That goes for a distress report too.
9. A report of a group's type never starts on a listener's line unless it came from that group's
   active port.
10. A healthy active port never gives way to one listed after it, and an unhealthy port never takes
    over.
11. No group or switch holds back or drops a report of a type outside that group, such as a distress
    call. A switch's notice is an ordinary TXT, though, which takes turns and room like any other.
12. No report is dropped for its age before it has waited its listener's limit, and a distress
    report never is. One that's dropped for one listener's limit still waits for the others.
13. Connecting again and again gains a port's ended connections no more than one sender's share of a
    line or its room.

## Other rules that a user would notice
### Connections
- A silent connection stays open, and one that closes its sending side ends. What a device said
  before it hung up is still passed on. A listener gets nothing from before it connected, and what's
  waiting is lost at a shutdown.
- A listener that has over a second's worth or 8 KiB unacknowledged is sent no more until it catches
  up. Its reports wait in the hub, where they can still be replaced and overtaken.
- If a listener stalls in the middle of a report that's too large for the network's buffers, which
  takes tens of KiB, the hub doesn't hear it meanwhile. After 60 seconds its connection is reset,
  with the report cut short and what it said unheard.
- Each of these is logged once for a connection: a damaged sentence, an echo, a report that's too
  long for it, and a report that it sends for any group that doesn't list its port.

### Sentences and parts
- A sentence has at most 512 bytes and no control character, and ends with CR LF or LF. Its checksum
  may be in either case. `$` and `!` always begin a new one. Bytes between sentences are skipped,
  including TAG blocks, but a stray line that ends in a checksum counts as a damaged sentence.
- A report's parts come in order from one connection, which may have 32 reports unfinished, and 32
  more that are echoes so far.
- A total or a part number reads only if it's all digits, so `2.0` and `+2` count as empty. A
  sentence of a multipart type whose total doesn't read as 2 or more is dropped if its number is 2
  or more, or is 1 with a total that's neither 0 nor 1. It then changes nothing, not even an
  unfinished report. Any other goes out alone.
- A GSV part whose count of satellites (field 3, as written) differs from an earlier part's is
  dropped with the parts before it. An empty count agrees with any, and a part 1 begins afresh.
- A VER has its total in field 1, its number in field 2 and its id in field 10.
- A DSC call doesn't wait for the DSE that may follow it, so a lost DSE can't lose a distress call.

### Waiting
- A sender's reports at one priority keep their order, except that distress reports go first, and a
  reading takes its stale one's place. For room, it loses its oldest ordinary report, or if it has
  none its oldest distress report.
- Readings are of the same thing if they have the same talker, type and subject, such as the same
  wind, radar target, engine or AIS vessel. Open connections, and those on different ports, never
  replace each other's readings.
- A wait runs from when a report is whole until it starts on the line, leaving out what was on the
  line when it came. A reading that replaces another has its own wait. An expired report has no
  place, room or turns.
- A report that's dropped for its length, or because its port isn't active, replaces and displaces
  nothing.

### Ended connections
- What a port's ended connections left goes in the order that it came, with distress reports first,
  even after a new choice. A connection that ends adds no turns to those that they have earned.
- Of their readings of one thing, only the last-opened connection's stays, unless it had expired. A
  new reading by a later connection to the port drops that one too, even where it waits for the new
  connection itself, and queues as usual while its own connection is open. Once it's among the ended
  ones, a reading has the earliest place of those that it replaced or dropped. If it drops the last
  thing that they left, it takes over their turns.

### Requests
- Only the latest request is sure to be answered, and one that's refused changes nothing. PMUXS and
  PMUXR sentences are never forwarded.
- Where a new choice merges priorities, a sender's distress reports go first, in the order that they
  came, and then its reports from the higher priority. Senders keep the turns that they've earned at
  each priority.

### Groups
- At start-up the first port is as healthy as if it had just sent a good key report. Only a listed
  port's key report changes a port's health or the active port, and it's counted first. Damaged
  sentences, echoes and hanging up change nothing. A GGA's field 6 is read as a number, so `01` is
  good.
- A better port takes over from a healthy one only at a key report of its own. Its recovery starts
  again after a bad key report, or a gap of more than the timeout.
- A report of a group's type is judged once it's whole and any switch has been made, even if its
  first parts came earlier. A switch drops what ended connections left too, but a report that's on a
  line finishes. Groups are independent.
- The notices of all groups have one sender, the hub, so they keep their order. They go to the new
  port's devices too. One may come before or after the report that caused it.

### Echoes
- A sentence is an echo if it has the type and fields of one that its connection was sent, whatever
  its talker, within twice that report's time on the line and 5 seconds more. A multipart report is
  an echo if all its parts are, even of different reports. In a type that's always a reading,
  numbers are compared by their exact value, so `-0` equals `.0`. A number is one or more digits,
  with an optional sign in front and at most one point. All else is compared as written.
- An echo may come between the parts of a device's own report, and that report may share parts with
  what the device was just sent. It's dropped if another report of its talker, type and id is under
  way at any time between a shared part and the part before, or before its first new part. A report
  that's cut short, even by damage, is under way for 5 seconds, unless both are plainly the device's
  own.
