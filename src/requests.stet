// The hub's own two sentences, with which a listener replaces its port's choice:
//
//     $PMUXS,480,RMC:1,DPT:2,other:9*hh
//     $PMUXR,OK*hh  or  $PMUXR,ERROR,reason*hh
import ./choice { Choice, Priority, Wants }
import ./pace { BytesPerSecond }
import ./report { Report }
import ./sentence { Sentence }

pub const request_address = "PMUXS"
pub const reply_address = "PMUXR"

pub table Refusal | reason: Str {
  bad_rate        | "the rate must be 1 to 100000"
  bad_priority    | "each type needs a priority from 1 to 9"
  bad_type        | "a type must be like RMC or PGRME or other"
  repeated_type   | "a type is named twice"
}

pub fn choice_in(request: Sentence) -> Choice fails Refusal {
  number = request.field(1).parse_digits(10) else fail Refusal.bad_rate
  rate = BytesPerSecond.of(number) else fail Refusal.bad_rate
  var wants = Map<Text, Priority>()
  for field in request.fields()[2..] {
    (name, priority) = parse_want(field.utf8_lossy()) else fail Refusal.bad_priority
    if wants.has(name) { fail Refusal.repeated_type }
    wants[name] = priority
  }

  Choice { rate, wants: Wants.of(wants) else fail Refusal.bad_type }
}

fn parse_want(field: Str) -> (Text, Priority)? {
  (name, digits) = field.cut(':')
  (name, try Priority.of(try (try digits).parse_digits(10)))
}

// Returns the reply to a request, which was accepted if `refusal` is none.
pub fn reply(refusal: Refusal?) -> Report {
  outcome = if refusal is some(why) { "ERROR,{why.reason}" } else { "OK" }
  composed = sentence.compose("{reply_address},{outcome}") else panic("a reply is a sentence")
  report.alone(composed) else panic("a reply has one part")
}
