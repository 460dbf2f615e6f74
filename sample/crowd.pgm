P2
# People on each patch
72 24
99
 1  1  1  1  1  1  1  1  1  1  1  1  1  1  1  1  1  1  1  1  2  2  2  2  2  2  2  2  2  2  2  2  2  1  1  1  1  1  1  1  1  1  1  1  1  1  1  2  2  2  2  3  3  3  2  2  2  2  1  1  1  1  1  1  1  1  1  1  1  1  1  1
 1  1  1  1  1  1  1  1  1  1  1  1  1  1  1  1  1  1  2  2  2  2  3  3  3  3  3  3  3  3  3  2  2  2  2  1  1  1  1  1  1  1  1  1  1  2  2  2  3  4  4  5  5  5  4  4  3  2  2  2  1  1  1  1  1  1  1  1  1  1  1  1
 1  1  1  1  1  1  1  1  1  1  1  1  1  1  1  1  2  2  2  3  3  4  4  5  5  5  5  5  5  5  4  4  3  3  2  2  2  1  1  1  1  1  1  1  2  2  3  4  5  7  8  9  9  9  8  7  5  4  3  2  2  1  1  1  1  1  1  1  1  1  1  1
 1  1  1  1  1  1  1  1  1  1  1  1  1  1  1  2  2  2  3  4  5  6  7  7  8  9  9  9  8  7  7  6  5  4  3  2  2  2  1  1  1  1  1  2  2  3  5  7  9 12 14 16 16 16 14 12  9  7  5  3  2  2  1  1  1  1  1  1  1  1  1  1
 1  1  1  1  1  1  1  1  1  1  1  1  1  1  2  2  3  3  5  6  7  9 10 12 13 14 14 14 13 12 10  9  7  6  4  3  3  2  2  1  1  1  2  2  3  4  7 10 14 18 22 25 25 25 22 18 14 10  7  4  3  2  1  1  1  1  1  1  1  1  1  1
 1  1  1  1  1  1  1  1  1  1  1  1  1  2  2  3  4  5  6  8 11 13 16 18 20 21 21 21 20 18 16 13 11  8  6  5  4  3  2  2  1  1  2  2  4  6  9 14 19 25 30 34 35 34 30 25 19 14  9  6  4  2  2  1  1  1  1  1  1  1  1  1
 1  1  1  1  1  1  1  1  1  1  1  2  2  2  3  4  5  7  9 12 15 19 22 26 28 30 31 30 28 26 22 19 15 12  9  7  5  4  3  2  2  2  2  3  4  7 11 16 23 30 37 41 43 41 37 30 23 17 11  7  4  3  2  1  1  1  1  1  1  1  1  1
 1  1  1  1  1  1  2  2  2  2  2  2  2  3  3  5  6  9 12 16 20 25 30 35 38 40 41 40 38 35 30 25 20 16 12  9  6  4  3  2  2  2  2  3  5  7 12 18 25 32 39 44 46 44 40 33 25 18 12  8  5  3  2  1  1  1  1  1  1  1  1  1
 1  1  1  2  2  2  2  2  2  3  3  3  3  4  4  6  8 11 15 20 26 32 38 44 48 51 52 51 48 44 38 32 26 20 15 11  8  5  4  3  2  2  2  3  4  7 11 17 23 30 37 42 43 42 37 31 24 17 12  8  5  3  2  2  1  1  1  1  1  1  1  1
 1  1  2  2  2  3  3  3  4  4  4  4  4  5  6  7 10 13 18 24 30 38 45 52 57 61 62 61 57 52 45 38 30 23 18 13  9  6  4  3  2  2  2  3  4  6  9 14 19 25 31 34 36 35 31 26 20 15 11  7  5  4  3  2  2  1  1  1  1  1  1  1
 1  2  2  3  3  4  4  5  5  6  6  6  6  6  7  8 11 15 20 26 34 42 50 57 63 67 69 67 63 57 50 42 33 26 19 14 10  7  5  3  2  2  2  2  3  5  7 10 14 18 22 25 27 26 24 20 17 13 10  7  6  4  3  3  2  2  2  1  1  1  1  1
 2  2  3  3  4  5  6  7  8  8  8  8  7  7  8  9 12 16 21 27 35 43 52 59 66 70 71 70 66 59 51 43 35 27 20 14 10  7  5  3  2  2  2  2  2  3  5  7  9 12 15 17 18 18 18 16 14 12 10  9  7  6  5  4  3  2  2  2  1  1  1  1
 2  3  3  4  6  7  8  9 10 10 10 10  9  9  9 10 12 15 20 26 34 42 50 57 63 67 69 67 63 57 50 42 33 26 19 14 10  7  5  3  2  2  2  2  2  2  3  4  6  8 10 11 13 14 14 14 14 13 12 11 10  9  7  6  4  3  3  2  2  1  1  1
 2  3  4  5  7  8 10 11 12 13 13 12 11 10 10 10 12 15 19 24 31 38 45 52 57 61 62 61 57 52 45 38 30 23 18 13  9  6  4  3  2  2  1  1  1  2  2  3  4  5  7  8 10 12 13 15 16 16 16 15 14 12 10  8  6  5  3  2  2  1  1  1
 2  3  4  6  8 10 11 13 14 14 14 13 12 11 10 10 11 13 16 21 26 32 38 44 48 51 52 51 48 44 38 32 26 20 15 11  8  5  4  3  2  2  1  1  1  1  2  2  3  4  6  8 10 12 15 17 19 21 21 20 19 16 14 11  8  6  4  3  2  2  1  1
 2  3  5  6  8 10 12 14 15 15 15 14 13 11 10 10 10 11 13 17 21 25 30 35 38 41 41 40 38 35 30 25 20 16 12  9  6  4  3  2  2  1  1  1  1  1  2  2  3  4  6  8 11 14 17 21 24 25 26 25 23 20 17 13 10  7  5  4  3  2  1  1
 2  3  4  6  8 10 11 13 14 14 14 13 12 11  9  8  8  9 10 13 16 19 22 26 28 30 31 30 28 26 22 19 15 12  9  7  5  4  3  2  2  1  1  1  1  1  2  2  3  4  6  9 12 15 20 23 27 29 30 29 27 23 19 15 12  8  6  4  3  2  2  1
 2  3  4  5  7  8 10 11 12 13 12 12 10  9  8  7  7  7  8  9 11 13 16 18 20 21 21 21 20 18 16 13 11  8  6  5  4  3  2  2  1  1  1  1  1  1  2  2  3  4  6  9 12 16 20 24 28 30 31 30 28 24 20 16 12  9  6  4  3  2  2  1
 2  3  3  4  6  7  8  9 10 10 10  9  8  7  6  5  5  5  5  6  8  9 10 12 13 14 14 14 13 12 10  9  7  6  4  3  3  2  2  1  1  1  1  1  1  1  2  2  3  4  6  8 12 15 19 23 27 29 30 29 27 23 19 15 12  8  6  4  3  2  2  1
 2  2  3  3  4  5  6  7  7  8  7  7  6  5  5  4  4  4  4  4  5  6  7  7  8  9  9  9  8  7  7  6  5  4  3  2  2  2  1  1  1  1  1  1  1  1  1  2  3  4  5  7 10 13 17 20 23 25 26 25 23 20 17 13 10  7  5  4  3  2  1  1
 1  2  2  3  3  4  4  5  5  5  5  5  4  4  3  3  3  3  3  3  3  4  4  5  5  5  5  5  5  5  4  4  3  3  2  2  2  1  1  1  1  1  1  1  1  1  1  2  2  3  4  6  8 11 14 16 19 20 21 20 19 16 14 11  8  6  4  3  2  2  1  1
 1  1  2  2  2  3  3  3  4  4  4  3  3  3  2  2  2  2  2  2  2  2  3  3  3  3  3  3  3  3  3  2  2  2  2  1  1  1  1  1  1  1  1  1  1  1  1  1  2  2  3  5  6  8 10 12 14 15 15 15 14 12 10  8  6  5  3  2  2  1  1  1
 1  1  1  2  2  2  2  2  2  2  2  2  2  2  2  2  1  1  1  1  2  2  2  2  2  2  2  2  2  2  2  2  2  1  1  1  1  1  1  1  1  1  1  1  1  1  1  1  2  2  3  3  4  6  7  8  9 10 10 10  9  8  7  6  4  3  3  2  2  1  1  1
 1  1  1  1  1  1  2  2  2  2  2  2  2  1  1  1  1  1  1  1  1  1  1  1  1  1  1  1  1  1  1  1  1  1  1  1  1  1  1  1  1  1  1  1  1  1  1  1  1  2  2  2  3  4  5  5  6  6  7  6  6  5  5  4  3  2  2  2  1  1  1  1
