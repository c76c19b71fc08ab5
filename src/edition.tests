// Saved sessions hold these numbers. The last three have the first tag, the second, and both.
test edition_of {
  :en, "Dial again."    => 13513307180146707590
  :am, "Dial again."    => 9793031565465645219
  :en, " Dial again.\n" => 16338688720078936840
  :en, "a\u{a0}b"       => 10848052563534890665
  :en, "12፡30"          => 7276967360831674498
  :en, "12፡፡30"         => 14554978926206122177
}

test has_odd_gap_or_double_stop {
  "ሀ፡ለ። a\n\nb"              => false
  "a" + " ".repeat(16) + "b" => false
  "a" + " ".repeat(17) + "b" => true
  "a\u{a0}b"                 => true
  "ሀ፡፡"                      => true
}

test has_bare_digit_time_or_quote {
  "dial 9. Then pay 0.50 Br\n1. Or not." => false
  "dial 9.\u{a0}Then"                    => true
  "dial 9.\nThen"                        => true
  "dial 0."                              => true
  "a\n\u{a0}0.5"                         => true
  "ቀን፡12፡ሰዓት። “ሀ” (ለ)።"                  => false
  "12፡30"                                => true
  "12፡፡30"                               => true
  "“ሀ።”"                                 => true
}
