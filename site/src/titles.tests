// "Pots" soon becomes a stock title, on one list or both.
table Drawn | text: Str {
  empty     | ""
  pots      | "Pots"
  lower     | "pots"
  named     | "Pots | Fernhill"
}

test "titles are identical letter for letter, and are stock ones on four pages of either list" (
  old_list: List<Drawn>,
  new_list: List<Drawn>,
) {
  old_titles = whole_titles(old_list.map(it => Text(it.text)))
  new_titles = whole_titles(new_list.map(it => Text(it.text)))
  index = TitleIndex(new_titles)
  for at, drawn in old_list {
    is_stock = old_list.count(it => it == drawn) > 3 or new_list.count(it => it == drawn) > 3
    if_same = if is_stock { Sameness.identical_but_stock } else { Sameness.identical }
    expected =
      new_list.map(it => if it == drawn and it != :empty { if_same } else { Sameness.different })
    expect new_titles.map(it => old_titles[at].sameness(it)) == expected
    expect index.sameness_to_each(old_titles[at]) == expected
  }
}
