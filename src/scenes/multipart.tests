// A multipart report goes out whole or not at all.
import server/scenarios { close }
import ../samples { depth, long_waypoint, nmea, satellites }
import ./boat { exchange, receive, say, with_boat, with_devices }

with scenarios

test "a report is held until it's whole, and then goes out with nothing between its parts" {
  with_devices(["gps", "other gps", "plotter"], () => {
    ours = satellites(2, "ours")
    theirs = satellites(2, "theirs")
    say("gps", ours[0] + depth)
    expect exchange("other gps", theirs[0], 10ms) == depth
    expect receive("plotter") == depth
    say("gps", ours[1])
    expect exchange("other gps", theirs[1], 1s) == ours.join("")
    expect receive("plotter") == (ours + theirs).join("")
  })
}

test "damage can't splice the start of one report to the end of the next" {
  with_devices(["gps", "plotter"], () => {
    first = satellites(2, "first")
    second = satellites(2, "second")
    say("gps", first[0] + (first[1] + second[0]).replace("GPGSV", "GP?SV") + second[1])
    expect receive("plotter") == ""
  })
}

test "damage to the first byte of each sentence can't splice two reports together" {
  with_devices(["gps", "plotter"], () => {
    first = satellites(2, "first")
    second = satellites(2, "second")
    say("gps", first[0] + (first[1] + second[0]).replace("$", "%") + second[1])
    expect receive("plotter") == ""
  })
}

test "halves of satellite lists with different counts aren't joined" {
  with_devices(["gps", "plotter"], () => {
    part = nmea("GPGSV,2,1,06,07,40,083,46")
    say("gps", part + nmea("GPGSV,2,2,05,09,41,083,44"))
    expect receive("plotter") == ""

    afresh = nmea("GPGSV,2,1,05,07,40,083,46") + nmea("GPGSV,2,2,05,09,41,083,44")
    say("gps", part + afresh)
    expect receive("plotter") == afresh

    uncounted = part + nmea("GPGSV,2,2,,09,41,083,44")
    say("gps", uncounted)
    expect receive("plotter") == uncounted
  })
}

test "half a route doesn't go out when a part's total is wrong or missing" {
  (first, second) = each(("2", ""), ("2", "2.0"), ("2", "+2"), ("2", "1"), ("2", "0"), ("", "2"))
  with_boat(() => {
    say("gps", nmea("GPRTE,{first},1,c,HOME,A,B") + nmea("GPRTE,{second},2,c,HOME,C,D"))
    say("gps", nmea("GPRTE,2,1,c,HOME,A,B") + nmea("GPRTE,,2,,,C,D"))
    expect receive("display") == ""
  })
}

test "a part with no total doesn't replace a satellite list that's waiting" {
  with_boat(() => {
    whole = long_waypoint + satellites(2, "a").join("")
    say("gps", whole + nmea("GPGSV,,2,,31,05,120,20"))
    expect receive("display", 3s) == whole
  })
}

test "a sentence of a multipart type that tells of no other part goes out alone" {
  line = nmea(each("GPGSV,1,1,00", "GPGSV,0,0,00", "GPTXT,,,01,HI", "GPTXT,hello"))
  with_boat(() => {
    say("gps", line)
    expect receive("display") == line
  })
}

test "a VER report goes out whole or not at all" {
  with_devices(["ais", "plotter"], () => {
    first = nmea("AIVER,2,1,AI,ACM,,123,M1,1.0,A,3")
    say("ais", first + nmea("AIVER,2,2,AI,ACM,,123,M1,1.1,A,4"))
    expect receive("plotter") == ""

    second = nmea("AIVER,2,2,AI,ACM,,123,M1,1.1,A,3")
    say("ais", first)
    expect receive("plotter") == ""
    say("ais", second)
    expect receive("plotter") == first + second

    alone = nmea("AIVER,1,1,AI,ACM,,123,M1,1.0,A,")
    say("ais", alone)
    expect receive("plotter") == alone
  })
}

test "TAG blocks and blank lines between a report's parts don't spoil it" {
  with_devices(["gps", "plotter"], () => {
    parts = satellites(2, "a")
    say("gps", parts.join(each(`\g:2-2-73*6F\`, `\g:2-2-73*6F\` + "\r\n", "\r\n", "*")))
    expect receive("plotter") == parts.join("")
  })
}

test "a report whose connection ends partway through is dropped" {
  with_devices(["gps", "plotter"], () => {
    parts = satellites(2, "a")
    say("gps", parts[0])
    close("gps")
    say("gps", parts[1])
    expect receive("plotter") == ""
  })
}
