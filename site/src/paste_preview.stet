// How a paste is read, before it's accepted. Both forms that take a listing show this.
import ./claim_text { Reading, read_claims }
import ./listing { Listing }
import ./patent { Claim, Number, Patent }

const no_claims = "Start each claim on a new line, with its number and a full stop."

// A paste that has a `problem` has no readings. It still has the lines that are `left_out`, since
// one of them may be the missing parent.
pub data Preview { readings: List<Reading> = [], left_out: List<Text>, problem: Text? = none }

// The pasted claims may depend on those of `base`.
pub fn Preview.new(base: Patent, text: Str) -> Preview {
  Listing { blocks, left_out } = Listing(text)
  readings = read_claims(base, blocks) catch refusal {
    return Preview { left_out, problem: refusal.reason() }
  }

  if readings.is_empty() { return Preview { left_out, problem: no_claims } }
  Preview { readings, left_out }
}

pub fn Preview.claims(self) -> List<(Number, Claim)> {
  @readings.map(it => (it.number, it.content))
}
