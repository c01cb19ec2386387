import ./helpers { Sketch, scattered }

test "a form that's left alone gives back the same claim" (sketches: List<Sketch>) {
  for _, content in scattered(sketches).claims { expect ClaimDraft(content).content() == content }
}

test "rewording a feature changes nothing else" (sketches: List<Sketch>) {
  for _, content in scattered(sketches).claims {
    for index in 0..content.features.size {
      var draft = ClaimDraft(content), expected = copy content
      _ = draft.insert_row(0)
      draft.set_text(draft.rows[index + 1].id, "a hinge")
      expected.features[index].text = "a hinge"
      expect draft.content() == expected
    }
  }
}
