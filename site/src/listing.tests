test "whatever is in double brackets is deleted, and an unclosed pair is ordinary text" {
  for (text, expected) in [
    ("is [[30]] 45 cm", "is  45 cm"),
    ("leg[[s]] and [[a]][[b]]arm", "leg and arm"),
    ("a [[b [[c]] d]] e", "a  e"),
    ("a [[b\nc]] d", "a  d"),
    ("a [[b [[c]] d", "a [[b  d"),
    ("a [[b", "a [[b"),
    ("a]] [b] [[]]é]]", "a]] [b] é]]"),
    ("a leg [[and arm]], which", "a leg, which"),
    ("a [[b leg [[and]] [[arm]]; c]] [[d]].", "a."),
    ("is [[0]].5 cm", "is .5 cm"),
  ] {
    expect without_deletions(text) == expected
  }
}
