fn values_in(text: Str) -> List<Size> { find(text).map(numeral => numeral.value) }

test values_in {
  "Page 9 of 30"           => [9, 30]
  "iv—ix [XIV] MCMXCIX"    => [4, 9, 14, 1999]
  "did Liv civil iiii vié" => []
  "99999999999999999999"   => []
}
