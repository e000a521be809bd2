# Reviews

## 2027-01-09, at a51a56b
I ran the built hub on real sockets. I tried the ticket's eight cases, bad config files and
requests, odd text, TAG blocks, sentences of 512 and 513 bytes, input in single bytes, a sentence
paused for two minutes, and a megabyte of noise. I also tried twelve talkers at once with damage, 64
listeners, a 33rd connection, 20,000 reconnections, repeaters, the hub piped into itself, switches,
a restart while busy, and lines that stay overloaded for up to six minutes. Nothing panicked.

Below, a listener takes 480 bytes a second and wants `other` at 5, unless it says otherwise.
Sentences are shown without their checksums, which were good.

### Bugs
**1. An instrument that connects once for each sentence can delay a distress call, or lose it.**
- Input: a script sends `$PFEC,GPatt,00001,+01.2,-00.4` (34 bytes, counting up) 20 times a second
  for six minutes. It opens and closes a connection for each, as README.md's `printf | nc` does. A
  radio on another port sends only a 56-byte DSC call at 60 seconds, and another at 350.
- Right answer: both calls arrive at once. They did, in 0.1 seconds, when the script kept one
  connection open. README.md says that a line is shared "evenly among instruments", and no owner
  would give up a radio's only call to keep minutes of old pitch and roll.
- What it did: the first call took 29 seconds. **The second never arrived,** and nothing was logged.
  With a limit of 2 seconds both came, after about 3, and with DSC ranked first they came at once.
- Readings suffer too. Fifteen types, each sent once a second, made 626 bytes a second. On one
  connection, each got through 45 to 47 times in a minute. With a connection for each sentence, the
  76-byte GGA got through twice, and the short ones 59 or 60 times.
- NOTES.md shares the line and the room by connection, so its letter allows this. It doesn't say
  that a port can have thousands of shares, though it takes only 32 connections.

**2. Half a multipart report goes out if a later part leaves its total empty.**
- Input: `$GPRTE,2,1,c,HOME,A,B` and then `$GPRTE,,2,,,C,D`, whose unchanged fields are empty.
- Right answer: both parts or neither, by SPEC.md and rule 2. NOTES.md and README.md both say that a
  report is dropped if a later part leaves its id empty, as this one does.
- What it did: the listener got part 2 alone. So it did for `$GPRTE,,2,c,HOME,C,D`, and for
  `$GPGSV,2,1,05,…` and then `$GPGSV,,2,,…`. On a busy line, that lone part also replaced a whole
  satellite list that was waiting.

### For the owner to decide
These follow the written rules, but could hurt. I saw each one.

1. **Should a limit be able to shut a reading out altogether?** One connection sent two PFECs, 59
   bytes in all, ten times a second, and every 3 seconds a DPT just behind them. With a limit of 2,
   the display got 2 of 30 depths, and **went 82 of the 90 seconds without one.** Without
   a limit it got 11, at most 19 seconds apart. A depth every 2 seconds with a limit of 1 fared the
   same. The limit did help a depth that came every second, whose longest gap fell from 17 seconds
   to 3. README.md warns only about routes.
2. **Should a limit drop alarms?** A bilge ALR behind 20 PFECs never reached a display with a limit
   of 2. Of 20 waypoints and their RTE, it got 12 waypoints. README.md says both.
3. **Should routine DSC calls outlast a limit?** This adds to the open question in NOTES.md. Every
   DSC counts as distress, so six routine calls all went out, the last after 4.7 seconds, and the
   heading behind them expired.
4. **Should a long route pause the limit?** A route of 4800 bytes held the line, and the depth and
   PFEC that came just after it went out 10 seconds old, with a limit of 2. A display that stops
   reading also gets old depths later, from the network's buffers.
5. **Should a sentence with no checksum count as damage?** One `$SDDBT,1,f` between the two parts of
   an AIS name, on the same connection, lost the name.
6. **Should a port's invalid true wind make it unhealthy?** Two ports each sent a good apparent MWV
   and a void true one every second. Their group switched 39 times in 20 seconds.

These are settled or listed in README.md, and are as it says:
- A listener that's wired back in by a second connection sent one depth round 161 times in five
  seconds, filling the line. Two repeaters that take 5.5 seconds keep one going too.
- A sounder that was just sent 2.0 said 9.0 and then 2.0, and listeners were left with its 9.0. A
  backup that agreed with a sounder that failed left a gap of 5.5 seconds, with a timeout of 3.
- A depth of 9.0 followed the newer 2.0 when the hub hadn't seen the old connection end.
- On a busy line, a bilge switch's XDR was never shown closed, and one of two nameless XDRs and one
  of two GNGSV lists were lost.
- Halves of two satellite lists with equal counts went out as one. A route of 100 parts, and one
  with an empty later id, were dropped without a word.

## 2027-01-09, at 10de5ac
The code is the same as above, so I looked where that review didn't, again on real sockets. I tried
connections in quick succession, a paused hub, own reports that share a part with an echo, devices
that reword what they repeat, and two hubs joined together. I also tried 213 ways to begin a
connection with noise or in mid-sentence, rates from 1 to 100000, 10 MB logs piped in, 100 ports
with 500 devices, and 60,000 listeners in turn. A talker that never read was still heard after seven
minutes. Config files with a BOM, repeated keys or a port in use, or reached by a link or a pipe,
were read or refused properly. Nothing panicked or grew, and in floods a depth that was ranked first
took at most 0.1 seconds. I couldn't make a write block, so the reset after 60 seconds is untried.

As above, a listener takes 480 bytes a second and wants `other` at 5, and checksums aren't shown.

### Bugs
**1. An older reading can drop the newest one, when connections follow one another closely.**
- Input: on an idle hub, a shell loop sends `$SDDPT,10.0,0`, `$SDDPT,9.0,0` and so on down to
  `$SDDPT,1.0,0`, each by `printf … > /dev/tcp/HOST/PORT`. So each connection is closed before the
  next is opened.
- Right answer: the listener's last depth is 1.0. By rule 5, a waiting reading gives way only to a
  newer one. On one connection it was 1.0 in all of 60 runs.
- What it did: **in 29 of 60 runs the listener never got 1.0.** It got, say, 9.0 and then 2.0, and
  nothing was logged. README.md warns that an old reading can follow a new one, but not that it can
  take the new one away.
- It takes connections that reach the hub together. Five depths sent 2 ms apart always ended with
  the newest. Five sent 20 ms apart, while the hub was paused for 0.1 seconds, lost it in 10 of 60
  runs. The line was busy in both.
- One reconnection is enough after a large burst. A bridge sent 5000 PFECs and a depth of 9.0, hung
  up, and came back to send 2.0 and hang up. A busy listener that wanted DPT first, and no PFEC, got
  only the 9.0, in all of 10 runs. With 200 PFECs it got only the 2.0.

**2. A repeater's own report is spliced to an echo, or lost, if it shares a part with one that it
was sent.** This needs the parts to be interleaved, so it should be rare.
- Input: a GPS sends list A, and a second later list B. A plotter, which is sent both, then says its
  own list P, with its echo of B mixed in: P1, B1, P2, B2. P2 happens to equal A2.
  - Each part 1 is `$GPGSV,2,1,05,01,40,083,NN,02,17,308,41,12,07,344,39,14,22,228,45`, where NN is
    46 in A, 47 in B and 30 in P.
  - Each part 2 is `$GPGSV,2,2,05,31,05,120,NN`, where NN is 20 in A and P, and 21 in B.
- Right answer: another listener gets P1 and P2, as it did when P2 had 19. NOTES.md says that an
  echo may come between the parts of the device's own report.
- What it did: it sent **P1 and B2 as one list,** against rules 2 and 6. This is none of the three
  cases of joined lists in README.md, since no part vanished or was skipped.
- A route is lost instead. The plotter is sent `$GPRTE,2,1,c,HOME,A,B` and `$GPRTE,2,2,c,HOME,C,D`.
  It says its own part 1, which is the same, then the whole echo, and then its own
  `$GPRTE,2,2,c,HOME,C,X`. Nobody got its edited route. They did when its part 1 differed too.

The earlier bug 2 has other forms. A lone part also went out with a total of `2.0`, `+2` or ` 2`.

### For the owner to decide
These follow the written rules, but could hurt. I saw each one.

1. **Should a port take over on the strength of what the hub itself sent it?** A group preferred a
   plotter to a GPS, with the default times. The plotter had no fix of its own. It repeated the last
   RMC that it was sent, with `.00` added to the time, until that was 10 seconds old. So it looked
   healthy, took over, and cut off its own supply. There were 9 switches in 90 seconds, and for 40
   seconds **the radio was sent a frozen position marked good,** though the GPS never failed.
2. **Should two devices that reword a reading be able to keep it going?** One repeated depths as
   `9.0,0.0` and the other as `9.00,0.00`. A single `$SDDPT,9.0,0` reached a display 722 times in 30
   seconds, filling its line, with nothing logged. NOTES.md says that a reworded repeat is
   forwarded, but README.md warns of such a loop only for slow repeaters.
3. **Should one of two sensors behind a gateway never be shown?** Once a second, one connection sent
   an HDT, `$IIDPT,2.0,0.5` and `$IIDPT,9.0,1.5` together. The line was only a fifth full, yet the
   display got the 9.0 all ten times and **the 2.0 never.** So it went for a starboard RSA and a
   port one, and for two GNGSAs with no system id, whose first satellites were 03 and 07. README.md's
   list of readings that replace one another has none of these.
4. **Should a ship's other AIS positions count as readings?** Type 19 doesn't. On a busy line, one
   arrived 5 seconds after a newer type 18 from the same ship, which would move the ship back.
5. **Should an alarm be lost for a `!` in its text?** `$IIALR,,001,A,V,Bilge high!` had a good
   checksum and was dropped as damaged. NMEA does reserve the character.

These are as NOTES.md says, and seem less likely to hurt. A listener that sent a request and closed
its sending side got the OK and nothing more. A three-part route with each line doubled was dropped.
