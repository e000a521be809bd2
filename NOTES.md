# Notes

## Open questions about the spec
- **How does a listener choose?** A plotter or a radio can only be pointed at a TCP port. So the
  owner gives each port a choice in a file, and a listener that's able to can send its own.
- **May an urgent reading interrupt a multipart report?** Keeping reports together and never
  crowding out a reading pull against each other here. The report wins, so a reading can wait for
  the one report that's already on the line. That's half a second for a satellite list at 4800
  baud, but 17 seconds for a route of 99 sentences.
- **Is a low priority owed a share?** No. If higher priorities fill a line, lower ones get nothing.
  Capacity is shared out among the instruments at one priority.

## Rules that must always hold
1. A sentence with a bad checksum is never forwarded, and good ones go out byte for byte.
2. A multipart report is delivered whole or dropped whole.
3. A chatty instrument can't crowd out a listener's higher-priority readings.
4. A listener gets only the types that it chose, and no faster than the rate that it chose.
5. A waiting reading gives way only to a newer reading of the same thing. A distress call is never
   mistaken for a stale reading.
6. What a device repeats after it was just sent it goes no further, and nobody is sent their own
   sentence.
