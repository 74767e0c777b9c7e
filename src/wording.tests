test "a place reads the same in both styles, apart from codes that could mislead" {
  parts: List<Part> = [:field("a"), :item("G1", "2"), :item("", ""), :field("@b"), :item("", "3")]
  expect each(Style.all).place(parts) == `a[id "G1", # "2"][no id]/"@b"[# "3"]`

  odd: List<Part> = [:field("a\u{2066}"), :item("\u{202e}", "")]
  expect Style.plain.place(odd) == "a\u{2066}[id \"\u{202e}\"]"
  expect Style.escaped.place(odd) == `"a\u2066"[id "\u202e"]`
}
