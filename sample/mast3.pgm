P2
# Mast 3: signal in dBm plus 150
72 24
99
32 32 32 31 31 31 31 31 32 32 33 33 34 35 36 37 38 39 39 40 40 41 41 41 41 41 41 41 41 41 41 41 42 42 43 44 45 46 47 48 50 51 52 62 64 65 66 66 67 68 68 69 69 69 70 70 70 69 69 68 68 67 66 66 65 65 64 64 63 63 62 61
32 32 32 31 31 31 31 31 32 32 33 34 34 35 36 37 38 39 39 40 40 41 41 41 41 41 41 41 41 41 41 41 42 42 43 44 45 46 48 49 50 51 53 54 55 65 66 67 68 69 70 70 71 72 72 72 72 72 71 70 70 69 68 67 66 66 65 65 64 63 62 61
32 32 32 32 31 31 32 32 32 33 33 34 34 35 36 37 38 38 39 40 40 41 41 41 41 41 41 41 41 41 41 42 42 43 44 45 46 47 48 49 50 52 53 54 55 66 67 68 69 70 71 72 73 74 75 76 76 75 74 73 72 71 69 68 67 67 66 65 64 63 63 62
32 32 32 32 32 32 32 32 33 33 33 34 35 35 36 37 38 38 39 39 40 40 40 41 41 41 41 41 41 42 42 42 43 43 44 45 46 47 48 49 50 52 53 54 55 66 67 68 69 71 72 73 75 77 79 80 81 80 78 76 74 72 71 69 68 67 66 65 64 63 62 61
32 32 32 32 32 32 33 33 33 34 34 34 35 36 36 37 37 38 38 39 39 40 40 40 41 41 41 41 42 42 43 43 44 44 45 46 46 47 48 49 50 52 53 54 55 65 66 68 69 71 72 74 77 79 82 85 87 85 82 79 76 74 72 70 69 67 66 65 64 63 62 61
32 32 32 32 33 33 33 34 34 34 35 35 35 36 36 36 37 37 38 38 38 39 39 40 40 41 41 42 42 43 43 44 44 45 46 46 47 48 49 49 50 51 52 53 54 65 66 67 69 71 73 75 77 80 84 90 98 90 84 80 77 75 72 71 69 67 66 65 63 62 61 60
31 32 32 33 33 34 34 34 35 35 35 35 36 36 36 36 36 37 37 37 38 38 39 39 40 40 41 42 42 43 44 44 45 46 46 47 47 48 49 49 50 51 52 53 54 64 65 67 68 70 72 74 77 80 83 87 88 87 83 80 77 75 73 70 69 67 65 64 63 62 60 60
31 32 32 33 34 34 35 35 35 35 36 36 36 36 36 36 36 36 36 37 37 37 38 39 39 40 41 42 43 43 44 45 46 46 47 47 48 48 49 49 50 50 51 52 53 63 64 66 67 69 71 73 75 78 80 82 83 83 81 79 76 74 72 70 68 66 65 63 62 61 60 59
31 32 33 33 34 35 35 35 36 36 36 36 36 36 36 36 36 36 36 36 36 37 38 38 39 40 41 42 43 44 44 45 46 47 47 48 48 48 49 49 49 50 50 51 52 62 63 64 66 68 70 72 74 76 77 79 79 79 78 77 75 73 71 69 67 66 64 62 61 60 59 58
31 32 33 33 34 35 35 36 36 36 36 36 36 36 36 36 35 35 36 36 36 37 37 38 39 40 41 42 43 44 45 45 46 47 47 48 48 48 48 49 49 49 59 59 60 61 62 63 65 66 68 70 72 73 75 76 76 76 76 74 73 72 70 68 66 65 63 62 60 59 58 57
31 32 33 33 34 35 35 36 36 36 36 36 36 36 27 26 26 26 26 27 27 27 37 38 39 40 41 42 43 44 45 45 46 47 47 47 48 48 57 57 58 58 58 59 59 60 61 62 64 65 67 68 70 71 72 73 73 74 73 72 71 70 69 67 65 64 62 61 60 59 58 57
31 32 32 33 34 26 26 27 27 27 27 27 27 27 27 26 26 26 26 27 27 27 37 38 39 39 40 41 42 43 44 45 46 46 56 56 56 57 57 57 57 57 58 58 59 60 61 62 63 64 65 67 68 69 70 71 71 71 71 70 69 68 67 66 64 63 62 60 59 58 57 56
22 23 23 24 25 25 26 26 26 27 27 27 27 27 27 26 26 27 27 27 27 28 37 38 39 39 40 41 42 43 44 53 54 55 55 55 56 56 56 56 57 57 57 58 59 59 60 61 62 63 64 65 66 67 68 68 69 69 68 68 67 66 65 64 63 62 61 60 59 58 57 56
22 23 23 24 24 25 25 25 26 26 26 26 26 26 26 27 27 27 27 27 28 28 38 38 39 39 40 50 51 51 52 53 53 54 54 55 55 55 56 56 56 57 57 58 58 59 60 60 61 62 63 64 64 65 66 66 66 66 66 66 65 65 64 63 62 61 60 59 58 58 57 56
22 23 23 23 24 24 24 25 25 25 25 26 26 26 26 27 27 27 27 28 28 29 38 47 48 48 49 50 50 51 51 52 52 53 53 54 54 55 55 56 56 57 57 58 58 59 59 60 61 61 62 62 63 63 64 64 64 64 64 64 63 63 62 62 61 60 60 59 58 58 57 56
22 23 23 23 23 23 24 24 24 24 25 25 26 26 26 27 27 28 28 28 38 38 47 48 48 48 49 49 50 50 50 51 51 52 52 53 53 54 54 55 56 56 57 58 58 59 59 60 60 61 61 61 62 62 62 62 62 62 62 62 61 61 61 60 60 60 59 59 58 58 57 56
22 22 22 22 23 23 23 23 23 24 24 25 25 26 26 27 36 37 37 47 47 48 48 48 48 48 49 49 49 49 49 50 50 51 51 52 52 53 54 55 55 56 57 57 58 59 59 59 60 60 60 60 60 60 60 60 60 60 60 60 59 59 59 59 59 59 59 58 58 57 57 57
23 22 22 22 22 22 22 22 23 23 24 24 34 34 35 36 46 46 47 47 48 48 48 48 48 48 48 48 48 48 49 49 49 50 50 51 52 52 53 54 55 56 56 57 58 58 59 59 59 59 59 59 59 59 59 58 58 58 58 58 58 58 58 58 58 58 58 58 58 57 57 56
23 22 22 22 22 22 22 22 22 32 32 33 42 43 44 45 46 46 47 47 48 48 48 48 48 48 48 48 48 48 48 48 48 49 49 50 51 52 53 53 54 55 56 57 57 58 58 58 59 58 58 58 58 57 57 57 57 56 56 56 56 57 57 57 57 57 57 57 57 57 57 56
22 22 22 22 21 30 30 31 31 40 41 41 42 43 44 45 46 46 47 47 48 48 48 48 48 48 48 48 48 47 47 48 48 48 49 49 50 51 52 53 54 55 56 56 57 57 58 58 58 58 57 57 57 56 56 56 55 55 55 55 55 55 56 56 56 56 57 57 57 56 56 56
22 31 31 31 30 39 39 39 40 40 41 41 42 43 44 45 45 46 47 47 48 48 48 48 48 48 48 47 47 47 47 47 47 48 48 49 50 51 51 52 53 54 55 56 56 57 57 57 57 57 56 56 56 55 55 55 54 54 54 54 54 54 55 55 55 56 56 56 56 56 55 55
31 31 40 40 39 39 39 40 40 40 41 41 42 43 43 44 45 46 46 47 47 47 47 47 47 47 47 47 47 47 47 47 47 48 48 49 49 50 51 52 53 53 54 55 55 56 56 56 47 47 47 46 46 46 45 54 54 54 54 54 54 54 54 54 54 55 55 55 55 55 55 54
40 40 40 40 40 40 40 40 40 41 41 41 42 43 43 44 44 45 46 46 46 47 47 47 47 47 47 47 47 47 47 47 47 48 48 49 49 50 51 51 52 52 53 54 54 54 55 55 46 46 46 45 45 45 45 54 53 53 53 53 53 53 53 54 54 54 54 54 54 54 53 53
40 40 40 40 40 40 40 40 41 41 41 42 42 43 43 43 44 44 45 45 45 46 46 46 46 46 47 47 47 47 47 47 48 48 48 49 49 50 50 51 51 52 52 52 53 53 53 44 44 45 45 44 44 44 44 53 53 53 53 53 53 53 53 53 53 53 53 53 53 52 52 52
