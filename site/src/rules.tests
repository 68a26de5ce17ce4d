import ./helpers { at, section_at }

test "an exception overrules the first pattern for either of its forms, or a section that it leaves" {
  rules: List<Rule> = [
    :forward(at("/blog/a"), at("/story"), :one),
    :keep(at("/blog/b/"), :both),
    :keep(at("/blog/c/"), :one),
    :forward(at("/blog/x/y"), at("/news"), :both),
    :forward(at("/about"), at("/story"), :both),
    :pattern(Pattern([:fixed("/blog"), :wild(:name)], [:fixed("/blog"), :copied(1), :fixed("/")])),
    :section(section_at("/blog"), at("/news")),
  ]

  expect overruled_by_each(rules) == [5, 5, 6, none, none, none, none]
  expect overruled_by_each(rules[..5]).all(it => it is none)
}
