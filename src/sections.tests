test "a page has the sections of all of its spellings, however many there are" {
  var sections = Sections()
  count = each(1, max_searched, 100)
  numbered = List.filled_by(count, n => sections.number("s{n}"))
  (in_utf8, in_tis_620) = (sections.number("ก"), sections.number([0xa1]))
  sections.define(1, numbered)
  sections.define(1, [in_utf8])
  sections.define(3, [in_tis_620])

  expect numbered.all(name => sections.has(1, name) and not sections.has(3, name))
  expect sections.has(1, in_tis_620) and sections.has(3, in_utf8)
  expect [u32(0), 2, 4].all(file => not sections.has(file, in_utf8))
  expect sections.has(2, sections.number(each("", "Top", ":~:text=x")))
  expect sections.has(1, sections.number("s0:~:text=x"))
}
