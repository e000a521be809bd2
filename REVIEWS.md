# Reviews

## 2027-01-09, at a51a56b
I ran the built hub on real sockets. I tried the ticket's eight cases, bad config files and
requests, odd text, TAG blocks, sentences of 512 and 513 bytes, input in single bytes, a sentence
paused for two minutes, and a megabyte of noise. I also tried twelve talkers at once with damage, 64
listeners, a 33rd connection, 20,000 reconnections, repeaters, the hub piped into itself, switches,
a restart while busy, and lines that stay overloaded for up to six minutes. Nothing panicked.

Below, a listener takes 480 bytes a second and wants `other` at 5, unless it says otherwise.
Sentences are shown without their checksums, which were good.

### Bugs
**1. An instrument that connects once for each sentence can delay a distress call, or lose it.**
- Input: a script sends `$PFEC,GPatt,00001,+01.2,-00.4` (34 bytes, counting up) 20 times a second
  for six minutes. It opens and closes a connection for each, as README.md's `printf | nc` does. A
  radio on another port sends only a 56-byte DSC call at 60 seconds, and another at 350.
- Right answer: both calls arrive at once. They did, in 0.1 seconds, when the script kept one
  connection open. README.md says that a line is shared "evenly among instruments", and no owner
  would give up a radio's only call to keep minutes of old pitch and roll.
- What it did: the first call took 29 seconds. **The second never arrived,** and nothing was logged.
  With a limit of 2 seconds both came, after about 3, and with DSC ranked first they came at once.
- Readings suffer too. Fifteen types, each sent once a second, made 626 bytes a second. On one
  connection, each got through 45 to 47 times in a minute. With a connection for each sentence, the
  76-byte GGA got through twice, and the short ones 59 or 60 times.
- NOTES.md shares the line and the room by connection, so its letter allows this. It doesn't say
  that a port can have thousands of shares, though it takes only 32 connections.

**2. Half a multipart report goes out if a later part leaves its total empty.**
- Input: `$GPRTE,2,1,c,HOME,A,B` and then `$GPRTE,,2,,,C,D`, whose unchanged fields are empty.
- Right answer: both parts or neither, by SPEC.md and rule 2. NOTES.md and README.md both say that a
  report is dropped if a later part leaves its id empty, as this one does.
- What it did: the listener got part 2 alone. So it did for `$GPRTE,,2,c,HOME,C,D`, and for
  `$GPGSV,2,1,05,…` and then `$GPGSV,,2,,…`. On a busy line, that lone part also replaced a whole
  satellite list that was waiting.

### For the owner to decide
These follow the written rules, but could hurt. I saw each one.

1. **Should a limit be able to shut a reading out altogether?** One connection sent two PFECs, 59
   bytes in all, ten times a second, and every 3 seconds a DPT just behind them. With a limit of 2,
   the display got 2 of 30 depths, and **went 82 of the 90 seconds without one.** Without
   a limit it got 11, at most 19 seconds apart. A depth every 2 seconds with a limit of 1 fared the
   same. The limit did help a depth that came every second, whose longest gap fell from 17 seconds
   to 3. README.md warns only about routes.
2. **Should a limit drop alarms?** A bilge ALR behind 20 PFECs never reached a display with a limit
   of 2. Of 20 waypoints and their RTE, it got 12 waypoints. README.md says both.
3. **Should routine DSC calls outlast a limit?** This adds to the open question in NOTES.md. Every
   DSC counts as distress, so six routine calls all went out, the last after 4.7 seconds, and the
   heading behind them expired.
4. **Should a long route pause the limit?** A route of 4800 bytes held the line, and the depth and
   PFEC that came just after it went out 10 seconds old, with a limit of 2. A display that stops
   reading also gets old depths later, from the network's buffers.
5. **Should a sentence with no checksum count as damage?** One `$SDDBT,1,f` between the two parts of
   an AIS name, on the same connection, lost the name.
6. **Should a port's invalid true wind make it unhealthy?** Two ports each sent a good apparent MWV
   and a void true one every second. Their group switched 39 times in 20 seconds.

These are settled or listed in README.md, and are as it says:
- A listener that's wired back in by a second connection sent one depth round 161 times in five
  seconds, filling the line. Two repeaters that take 5.5 seconds keep one going too.
- A sounder that was just sent 2.0 said 9.0 and then 2.0, and listeners were left with its 9.0. A
  backup that agreed with a sounder that failed left a gap of 5.5 seconds, with a timeout of 3.
- A depth of 9.0 followed the newer 2.0 when the hub hadn't seen the old connection end.
- On a busy line, a bilge switch's XDR was never shown closed, and one of two nameless XDRs and one
  of two GNGSV lists were lost.
- Halves of two satellite lists with equal counts went out as one. A route of 100 parts, and one
  with an empty later id, were dropped without a word.
