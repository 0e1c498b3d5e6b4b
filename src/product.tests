const desk = Channel { name: "Desk", centre_hz: 1_000, bandwidth_hz: 20 }  // 990 to 1,010 Hz

expect gap_hz(1_000, 40, desk) == 0
expect gap_hz(each(970, 1_030), 40, desk) == 0  // The edges touch.
expect gap_hz(each(969, 1_031), 40, desk) == 1
expect gap_hz(each(969, 1_031), 41, desk) == 1  // half a hertz
expect gap_hz(1_500, 0, desk) == 490

expect count_products(1, 3) == 2   // 2A and 3A
expect count_products(2, 2) == 4   // 2A, 2B, A + B and A - B
expect count_products(3, 3) == 28  // 9 of order 2, and 19 of order 3
expect count_products(1_000, 3) == 667_667_000
expect count_products(1_000, 15) is none
