test name {
  "order"         => `"order"`
  `a"; DROP b --` => `"a""; DROP b --"`
  "größe's"       => `"größe's"`
}

test text {
  ""       => "''"
  "it's"   => "'it''s'"
  `'' " \` => `''''' " \'`
}

test real {
  3.0             => "3.0"
  -0.25           => "-0.25"
  1.0e300         => "1e+300"
  -F64.infinity() => "-9e999"
}
