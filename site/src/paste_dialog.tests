import test_tabs { css, open_tab }
import ./page_helpers { choose_from_menu, left_out, listing_field }

with test_tabs

test "in either form, an empty field is a problem only once I've tried to save it" {
  set_time_limit(120s)
  (command, accept) = each(
    ("Paste claims…", "Start a new application"),
    ("Paste amended claims…", "Take in these claims"),
  )

  tab = open_tab("/")
  choose_from_menu(tab, command)
  for (text, problems) in [("", 0), ("Dear Sir", 1), (" ", 0)] {
    tab.type(listing_field, text)
    expect tab.count(css(".problem")) == problems
  }

  tab.click(accept)
  expect tab.has_text(css(".problem"), "Start each claim") and tab.count(css(".claim")) == 9
}

// Each line that has words to keep has a fruit of its own.
const fruits = ["apple", "cherry", "damson", "lemon", "mango"]

const fruit_listings = [
  "apple\ncherry:\n1. A damson.\nlemon\n2. A mango.",
  "1. An apple.\n2. (Canceled)\ncherry\n3 A damson.\n4-6. (Canceled)\nlemon\n9. A mango.",
  "1-3. (Canceled)\napple\n4. A cherry\n5. Deleted.\ndamson\n6. (Canceled)\nlemon\nmango",
  "1. An apple.\n2. (Canceled) [[A\n]] 3. A cherry.\n4. (Canceled)\n[[5]]. A damson,\nlemon\nmango",
  "apple\ncherry\n1. (Canceled)\ndamson\nlemon\nmango",
]

test "in either form, each pasted line is in one claim or is quoted once" {
  set_time_limit(120s)
  tab = open_tab("/")
  choose_from_menu(tab, each("Paste claims…", "Paste amended claims…"))
  for text in fruit_listings {
    tab.type(listing_field, text)
    shown = tab.texts(css(".reading li, .amended-feature > p")) + left_out(tab)
    expect fruits.filter(fruit => shown.count(it => it.contains(fruit)) != 1) == []
  }
}

test "in either form, a wrapped line with a number is joined to its claim, which is flagged" {
  set_time_limit(120s)
  tab = open_tab("/")
  choose_from_menu(tab, each("Paste claims…", "Paste amended claims…"))
  pot = "1. A pot comprising: a base."
  lines: List<Text> = [
    pot,
    "2. The pot of claim 1, wherein the base has feet (12,",
    "14) that fold flat.",
  ]
  for gap in ["\n\n", "\n"] {
    tab.type(listing_field, lines.join(gap))
    shown = tab.texts(css(".reading li, .amended-feature > p")).map(it => it.replace("New ", ""))
    expect shown == ["A pot", "a base", "the base has feet (12, 14) that fold flat"]
    expect tab.texts(css("dialog strong:has(+ .badge)")) == ["Claim 2 depends on claim 1"]
    expect tab.texts(css("dialog strong + .badge")) == ["Check where it ends"]
    expect tab.texts(css("dialog .alert"))
      == ["A line that starts with a number was joined to claim 2. It may be a claim of its own."]
  }

  tab.type(listing_field, "{pot}\n\n5. A tub comprising: a lid.")
  expect tab.is_visible("Claim 1 is independent") and tab.is_visible("Claim 5 is independent")
  expect tab.count(css("dialog strong + .badge, dialog .alert")) == 0
}
