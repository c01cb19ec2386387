// Reads a patent back from the browser's storage, or from a file.
import json
import ./patent { Patent }
import ./survey { survey }

// Decoding tests the claims on Patent, so text that has a loop or a loose wire gives none.
pub fn parse(text: Str) -> Patent? {
  patent = try json.try_decode<Patent>(text)
  _ = survey(patent) catch _ { return none }
  patent
}
