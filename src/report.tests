import ./samples { at, nmea, parsed, satellites }

// Returns the reports that the lines make, if they arrive `gap` apart.
fn assemble(lines: [Text], gap: Duration = 0s) -> List<Text> {
  var assembler = Assembler.new(), reports = List<Text>()
  for i, line in lines {
    if assembler.add(parsed(line), at(gap * i)) is some(whole) {
      reports.push(whole.bytes().utf8_lossy())
    }
  }

  reports
}

fn ais(number: Int, id: Int, channel: Str = "A") -> Text {
  nmea("AIVDM,2,{number},{id},{channel},55P5TL01VIaAL@7WKO,0", "!")
}

test "a sentence that isn't one of several is a report by itself" {
  line = nmea(each("SDDPT,3,1", "GPGSV,1,1,00", "GPTXT,hello", "IIALF,,,", "PXGSV,2,1"))
  expect assemble([line]) == [line]
}

test "without a total, a sentence goes out only if it tells of no other part" {
  for kind in ["GSV", "RTE", "VDM", "DSE", "VER", "TTD"] {
    for total in ["0", "1", "01", "", "2.0", "+2", " 2", "x", "9".repeat(30)] {
      for number in ["", "x", "0", "1", "01", "2", "02", "99", "A", "9".repeat(30)] {
        is_alone = match number {
          "" | "x" | "0" => true
          "1" | "01" => total is "0" | "1" | "01"
          else => number == "A" and kind != "TTD"
        }

        // Either way, it makes no difference to a report that it comes in the middle of.
        line = nmea("II{kind},{total},{number},1,A")
        parts = List.filled_by(2, i => nmea("II{kind},2,{i + 1},1,A"))
        expect assemble([parts[0], line, parts[1]])
          == if is_alone { [line, parts.join("")] } else { [parts.join("")] }
      }
    }
  }
}

test "each multipart type is held until its last part" {
  kind = each(
    "GSV",
    "ALM",
    "MLA",
    "SFI",
    "TXT",
    "ABM",
    "BBM",
    "ALF",
    "ALC",
    "NRX",
    "SMB",
    "RTE",
    "DSE",
    "VDM",
    "VDO",
    "VER",
    "TTD",
  )
  parts = List.filled_by(2, i => nmea("II{kind},02,0{i + 1},1,A"))
  expect assemble(parts) == [parts.join("")]
}

test "parts are kept apart by the fields that identify their report, and by no other" {
  (kinds, telling) = each<(Str, List<Int>)>(
    ("ALM MLA SFI", []),
    ("GSV TXT ABM BBM ALF ALC NRX SMB TTD", [3]),
    ("RTE DSE", [4]),
    ("VDM VDO", [3, 4]),
    ("VER", [10]),
  )
  for kind in kinds.words() {
    for changed in 3..=12 {
      fields = List.filled_by(10, i => if i + 3 == changed { "2" } else { "1" })
      parts = [nmea("II{kind},2,1{",1".repeat(10)}"), nmea("II{kind},2,2,{fields.join(",")}")]
      expect assemble(parts) == if telling.has(changed) { [] } else { [parts.join("")] }
    }
  }
}

test "radar targets are counted in hexadecimal" {
  parts = List.filled_by(17, i => nmea("RATTD,11,{(i + 1).hex(2)},1,x,0", "!"))
  expect assemble(parts) == [parts.join("")]
}

test "interleaved reports are told apart by their id, their channel or their talker" {
  expect assemble([ais(1, 3), ais(1, 4), ais(1, 3, "B"), ais(2, 4), ais(2, 3), ais(2, 3, "B")])
    == [ais(1, 4) + ais(2, 4), ais(1, 3) + ais(2, 3), ais(1, 3, "B") + ais(2, 3, "B")]
  expect assemble([nmea("GPGSV,2,1,08"), nmea("GLGSV,2,2,08")]).is_empty()
}

test "a part with another total or a bad number spoils its report" {
  parts = satellites(2, "a")
  wrong = nmea("GPGSV,{each("3,2", "2,3", "2,0", "2,", "2,x")},08")
  expect assemble([parts[0], wrong, parts[1]]).is_empty()
}

test "a report's parts may be five seconds apart, and no more" {
  parts = satellites(3, "a")
  expect assemble(parts, gap: 5s) == [parts.join("")]
  expect assemble(parts, gap: 5001ms).is_empty()
}

test "a report of more than 99 parts is dropped whole" {
  expect assemble(satellites(99, "a")).size == 1
  expect assemble(satellites(100, "a")).is_empty()
}

test "the oldest of too many unfinished reports is dropped" {
  starts = List.filled_by(33, id => ais(1, id))
  expect assemble(starts + [ais(2, 0), ais(2, 1)]) == [ais(1, 1) + ais(2, 1)]
}

test "a satellite list comes out just if the counts that it gives are all written alike" {
  counts = List.filled_by(3, _ => each("", "05", "06", "6"))
  parts = List.filled_by(3, i => nmea("GPGSV,3,{i + 1},{counts[i]},07,40,083,46"))
  is_one_list = Set.of(counts.filter(count => count != "")).size <= 1
  expect assemble(parts) == if is_one_list { [parts.join("")] } else { [] }
}

test "a part with another count takes the parts before it along" {
  parts = satellites(2, "a")
  expect assemble([parts[0], nmea("GPGSV,2,2,07"), parts[1]]).is_empty()
}

type Number = Int where 1 <= it <= 3

test "a report comes out just where parts 1, 2 and 3 arrive in a row" (numbers: List<Number>) {
  lines = List.filled_by(numbers.size, i => nmea("GPGSV,3,{numbers[i]},08,{i}"))
  var expected = List<Text>()
  for i in 2..numbers.size {
    if numbers[i - 2] == 1 and numbers[i - 1] == 2 and numbers[i] == 3 {
      expected.push(lines[i - 2..i + 1].join(""))
    }
  }

  expect assemble(lines) == expected
}
