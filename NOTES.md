# Notes

## Open questions about the spec
- **How does a listener choose?** A plotter or a radio can only be pointed at a TCP port. So the
  owner gives each port a choice in a file, and a listener that's able to can send its own.
- **May an urgent reading interrupt a multipart report?** Keeping reports together and never
  crowding out a reading pull against each other here. The report wins, so a reading can wait for
  the one report that's already on the line. That's half a second for a satellite list at 4800
  baud, but 17 seconds for a route of 99 sentences.
- **Are five seconds between parts too many?** A satellite list has no id. If the end of one and the
  start of the next vanish without a trace, as with a loose plug, the two halves pass for one
  report. A shorter limit would make that rarer, but would drop the reports of a slow talker.
- **Is a low priority owed a share?** No. If higher priorities fill a line, lower ones get nothing.
  Capacity is shared out among the instruments at one priority.
- **Does the hub ever make the call?** No, it only accepts connections. A serial bridge has to be
  set up as a TCP client.

## Rules that must always hold
1. A sentence with a bad checksum is never forwarded, and good ones go out byte for byte.
2. A multipart report is delivered whole or dropped whole.
3. A chatty instrument can't crowd out a listener's higher-priority readings.
4. A listener gets only the types that it chose, and no faster than the rate that it chose.
5. A waiting reading gives way only to a newer reading of the same thing. A distress call is never
   mistaken for a stale reading.
6. What a device repeats after it was just sent it goes no further, and nobody is sent their own
   sentence.

## Other rules that a user would notice
- A sentence needs a checksum, in either case, ends with CR LF or LF, and has at most 512 bytes.
- `$` and `!` always begin a sentence, so neither can be inside one, and nor can `*` or a control
  character. Bytes between sentences are skipped, including TAG blocks.
- The multipart types are listed in src/multipart.stet. A report has at most 99 parts, which come
  in order from one connection, at most 5 seconds apart. A connection may have 32 unfinished, and
  32 more that began as echoes.
- A damaged sentence drops all of its talker's unfinished reports, since it may have been a part.
  So does a stray line that ends in a checksum, which is a sentence that has lost its start.
- A DSC call doesn't wait for the DSE that may follow it, so a lost DSE can't lose a distress call.
- The readings are listed in src/readings.stet. One replaces another only if it has the same
  connection, talker, type and subject, such as the same engine or AIS vessel. An AIS distress
  beacon's position isn't treated as a reading.
- A reading is dropped if it has waited 30 seconds, not counting what was on the line when it
  arrived. From then on it has no place, room or turns. Nothing else expires.
- When a priority's 64 KiB is full, the talker with the most waiting there loses its oldest report,
  whatever its type. So give distress calls a priority that nothing chatty has.
- An echo has the type and fields of a sentence that the same connection was sent, whatever its
  talker. It counts as one for twice its report's time on the line, and 5 seconds more. A repeat
  that's later than that, has reworded fields or comes by another connection is forwarded.
- A multipart report is an echo if all its parts are, even of different reports. An echo may come
  between the parts of the device's own report.
- A connection's first echo and its first damaged sentence are logged.
- A listener that has over a second's worth or 8 KiB unacknowledged is sent no more until it
  catches up. Its reports wait in the hub, where they can still be replaced and overtaken.
- A report is sent to a listener once at most. One talker's reports at one priority keep their
  order, except that a reading takes its stale one's place in the line.
- A new choice keeps what's waiting if it's still wanted, as far as its new priority has room. Where
  it merges priorities, a talker's reports from the higher one go first. Talkers keep the turns that
  they've earned at each priority.
- Only the latest request is sure to be answered. PMUXS and PMUXR sentences are never forwarded.
- A port takes 32 connections. A silent one stays open, and one that closes its sending side ends.
  What a device said before it hung up is still passed on.
- A listener gets nothing from before it connected, and what's waiting is lost at a shutdown.
