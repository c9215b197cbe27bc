expect [0, 1, 25, 26, 27, 701, 702].map(index => letters(index))
  == ["a", "b", "z", "aa", "ab", "zz", "aaa"]
