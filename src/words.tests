expect [0.0, 0.000123456, 0.5, 9.996, 12.34, 100.0, 12345.6].map(number)
  == ["0", "0.000123", "0.5", "10", "12.3", "100", "12346"]

expect [0.0, 0.0004, 0.123, 1.0].map(percent) == ["0%", "0%", "12.3%", "100%"]
expect [0.0, 0.00004, 0.1234, 1.0].map(share) == ["0%", "0.004%", "12.3%", "100%"]
expect [0.0, 0.0125, 2.0].map(seconds) == ["0 s", "12.5 ms", "2 s"]
expect name("café\n\u{1b}[2J\t") == "café\u{fffd}\u{fffd}[2J\u{fffd}"

expect number_below(39.98, 40) == "39.9" and number_below(39.98, 41) == "40"
expect number_below(99.99, 100) == "99.9" and number_below(127.6, 128) == "127"

expect [0.0, -0.0, 0.07, 0.99999].map(exact_share) == ["0%", "0%", "7%", "99.999%"]
expect [0.0855, 0.9996, 1.005].map(exact_seconds) == ["85.5 ms", "999.6 ms", "1.005 s"]
