import ./helpers { Sketch, scattered }

test "a form that's left alone gives back the same claim" (sketches: List<Sketch>) {
  for _, content in scattered(sketches).claims { expect ClaimDraft(content).content() == content }
}

test "rewording a feature clears its wires unless they're kept, and changes nothing else" (
  sketches: List<Sketch>,
  keeps_wires: Bool,
) {
  for _, content in scattered(sketches).claims {
    for index in 0..content.features.size {
      var draft = ClaimDraft(content), expected = copy content
      _ = draft.insert_row(0)
      draft.set_text(draft.rows[index + 1].id, "a hinge")
      if keeps_wires { draft.set_keeps_wires(draft.rows[index + 1].id, true) }
      expected.features[index].text = "a hinge"
      if not keeps_wires { expected.features[index].wires.clear() }
      expect draft.content() == expected
    }
  }
}

fn is_reworded(text: Str) -> Bool {
  DraftRow { id: 0, feature: Feature { text }, saved_text: "a façade 1.5 m tall" }.is_reworded()
}

test "capitals and the space between words aren't a rewording, and all else is" {
  for text in ["A FAÇADE 1.5 M Tall", " a  façade\n1.5\u{a0}m tall "] {
    expect not is_reworded(text)
  }

  for text in [
    "a façade 15 m tall",
    "a façade 1. 5 m tall",
    "a tall 1.5 m façade",
    "a façade",
    "",
  ] {
    expect is_reworded(text)
  }
}
