expect time(0) == "0 ms"
expect time(50) == "0.05 ms"
expect time(2_725_000) == "2,725 ms"
expect time(100_000_001) == "100.000001 s"

expect piece_list(0, []) == ""
expect piece_list(0, [1, 2]) == "1–2"
expect piece_list(1, []) == "1"
expect piece_list(0, [2, 3]) == "2–3"
expect piece_list(2, [4, 6, 7, 8]) == "1–2, 4 and 6–8"

expect receipt(:resend_all, 0) == "got none"
expect receipt(:resend_all, 3) == "got 1–3"
expect receipt(:resend_missing, 3) == "got 3"
