expect [0, 1, 25, 26, 27, 701, 702].map(entry => marker(entry))
  == ["a", "b", "z", "aa", "ab", "zz", "aaa"]
