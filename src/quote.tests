test name {
  "order"         => `"order"`
  `a"; DROP b --` => `"a""; DROP b --"`
  "größe's"       => `"größe's"`
}

test text {
  ""       => "''"
  "it's"   => "'it''s'"
  `'' " \` => `''''' " \'`
}
