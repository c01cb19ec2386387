// The case that the page opens with. Its claims and documents are made up.
import ./patent { Claim, Document, Feature, Number, Patent }

const documents: List<(Number, Text, Text)> = [
  (1, "Okafor", "Wick-fed planter, 1998"),
  (2, "Lindqvist", "Balcony trough, 2004"),
  (3, "Tanaka", "Irrigation timer, 2011"),
  (4, "Moreau", "Solar garden urn, 2015"),
]

// Each row has a claim's number, its title and its parents.
const claims: List<(Number, Text, List<Number>)> = [
  (1, "Plant pot", []),
  (2, "Level float", [1]),
  (3, "Filling tube", [1]),
  (4, "Sensor and pump", [1]),
  (5, "Overflow", [2, 3]),
  (6, "Insect flap", [3]),
  (7, "Solar rim", [4]),
  (8, "Stacking", [1]),
  (9, "Frost guard", [4]),
]

// Each row has a claim's number, one of its features, and the passages that disclose that.
const features: List<(Number, Text, List<(Number, Text)>)> = [
  (1, "a container for soil", [(1, "fig. 1"), (2, "para. 8"), (4, "fig. 2")]),
  (1, "a water reservoir below the container", [(1, "col. 2"), (2, "para. 9")]),
  (1, "a wick from the reservoir into the soil", [(1, "fig. 3"), (2, "para. 11")]),
  (2, "a float that shows the water level", [(1, "fig. 4")]),
  (3, "a filling tube from the rim to the reservoir", [(2, "para. 14")]),
  (4, "a soil moisture sensor", [(3, "para. 21"), (4, "page 5")]),
  (4, "a pump that runs when the soil is dry", [(3, "para. 25")]),
  (5, "an overflow outlet in the reservoir's wall", [(1, "col. 3")]),
  (6, "a flap that keeps insects out of the tube", []),
  (7, "a solar cell on the rim", [(4, "fig. 3")]),
  (8, "feet that nest in another pot's rim", [(2, "fig. 6")]),
  (9, "a temperature sensor", [(3, "para. 30")]),
  (9, "the pump empties the reservoir before a frost", []),
]

pub const plant_pot = build() catch _ { panic("the example's claims are in order") }

fn build() -> Patent {
  var patent = Patent("Self-watering plant pot")
  for (number, title, reference) in documents {
    patent.put_document(number, Document { title, reference })
  }

  for (number, title, parents) in claims {
    patent.put_claim(number, Claim {
      title,
      parents: Set.of(parents),
      features: features_in(number),
    })
  }

  patent
}

fn features_in(number: Number) -> List<Feature> {
  rows = features.filter(row => row.0 == number)
  rows.map(((_, text, wires)) => Feature { text, wires: Map.of_pairs(wires) })
}
