fn scaled(text: Str, factor: Str, places: Places) -> Text? {
  (try (try parse(text)).times(try parse(factor), places)).text()
}

test scaled {
  "9.50", "1.1", 2                                  => "10.45"
  "0.05", "0.5", 2                                  => "0.03"
  "-0.05", "0.5", 2                                 => "-0.03"
  "20", "1.075", 0                                  => "22"
  "20", "1.075", 2                                  => "21.50"
  "3", "2", 2                                       => "6.00"
  "19.990000000000002", "1.083333", 2               => "21.66"
  "0.000000000000000001", "0.000000000000000001", 0 => "0"
  "0.05", "100", 18                                 => "5.000000000000000000"
  "0", "100", 18                                    => "0.000000000000000000"
  "1e3", "2", 0                                     => none
  "$3", "2", 0                                      => none
  "9223372036854775807", "2", 0                     => none
}
