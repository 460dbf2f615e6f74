P2
# Mast 1: signal in dBm plus 150
72 24
99
64 64 65 66 66 67 67 68 68 68 68 68 68 67 67 66 66 65 65 64 63 63 62 61 60 60 59 58 57 56 55 54 53 52 52 51 50 50 49 49 49 49 49 48 48 48 48 48 47 47 47 46 37 36 35 35 34 33 33 32 32 32 31 31 31 31 31 31 31 31 31 31
64 65 66 67 68 68 69 70 71 71 71 71 70 70 69 68 67 66 66 65 64 63 62 61 60 59 59 58 57 56 55 54 54 53 52 52 51 51 50 50 49 49 49 48 48 39 39 38 38 37 37 37 36 36 35 35 34 34 33 33 33 32 32 32 32 32 31 31 31 31 31 31
64 65 66 68 69 70 71 73 74 74 74 74 74 73 72 70 69 68 66 65 64 63 62 61 60 59 58 58 57 56 56 55 54 54 53 53 52 52 51 50 50 49 49 48 48 38 38 38 37 37 36 36 36 35 35 35 35 34 34 34 33 33 33 33 32 32 32 31 31 31 30 30
64 65 67 68 70 72 74 75 77 78 79 78 77 76 74 72 71 69 67 66 64 63 62 61 60 59 58 57 57 56 56 55 55 54 54 53 53 52 52 51 50 50 49 48 48 38 38 37 37 36 36 36 35 35 35 35 35 35 35 34 34 34 34 33 33 32 32 31 31 30 30 30
64 66 67 69 71 73 76 78 81 83 83 83 81 79 76 74 72 70 68 66 64 63 62 60 59 59 58 57 57 56 56 56 55 55 55 54 54 53 52 52 51 50 49 48 48 38 37 36 36 36 35 35 35 35 35 35 35 35 35 35 35 35 34 34 33 33 32 32 31 30 30 29
64 66 67 70 72 75 77 81 84 88 90 88 85 81 78 75 73 70 68 66 64 63 61 60 59 58 58 57 57 56 56 56 56 55 55 55 54 54 53 52 51 50 49 48 47 38 37 36 36 35 35 35 35 35 35 35 35 35 35 35 35 35 35 34 34 33 32 32 31 30 29 29
64 66 67 70 72 75 78 82 86 92 99 92 87 82 79 76 73 71 68 66 64 63 61 60 59 58 58 57 57 56 56 56 56 56 55 55 54 54 53 52 51 50 49 48 47 37 37 36 35 35 35 35 35 35 35 35 35 35 36 36 35 35 35 34 34 33 32 32 31 30 29 29
64 65 67 69 72 75 78 81 84 88 90 88 85 81 78 75 73 70 68 66 64 63 61 60 59 58 57 57 57 56 56 56 56 56 55 55 54 54 53 52 51 50 49 48 47 37 37 36 35 35 35 35 35 35 35 35 35 35 36 36 35 35 35 34 34 33 32 32 31 30 29 29
64 65 67 69 71 73 76 79 81 83 84 83 81 79 77 74 72 70 68 66 64 63 61 60 59 58 58 57 57 56 56 56 56 55 55 55 54 53 53 52 51 50 49 48 47 47 37 36 36 35 35 35 35 35 35 35 35 35 35 35 35 35 35 34 34 33 32 32 31 30 29 29
64 65 67 68 70 72 74 76 77 79 79 79 78 76 74 73 71 69 67 65 64 63 52 60 59 58 58 57 57 56 56 56 55 55 54 54 53 53 52 51 51 50 49 48 47 47 46 46 45 45 44 44 44 44 44 44 44 44 44 44 44 43 43 34 33 33 32 31 31 30 30 29
63 65 66 67 69 70 72 73 74 75 75 75 74 73 72 71 69 68 66 65 64 62 52 51 50 50 49 57 57 56 56 55 55 54 54 53 53 52 52 51 50 50 49 48 48 47 47 46 46 45 45 45 44 44 44 44 44 44 43 43 43 43 42 42 42 41 41 40 40 39 39 39
63 64 65 66 67 68 69 70 71 71 72 71 71 70 69 69 67 66 65 64 63 62 52 52 51 50 49 48 48 47 46 55 54 53 53 52 52 51 51 50 50 49 49 48 48 47 47 47 46 46 45 45 45 44 44 44 44 43 43 43 42 42 42 41 41 41 41 40 40 40 39 39
63 64 65 65 66 67 67 68 68 68 69 68 68 68 67 67 66 65 64 64 63 62 52 52 51 50 49 48 48 47 46 45 44 44 43 51 51 50 50 50 49 49 49 48 48 48 47 47 47 46 46 46 45 45 44 44 43 43 42 42 42 41 41 41 41 40 40 40 40 40 40 40
63 63 64 64 65 65 65 66 66 66 66 66 66 65 65 65 64 64 63 63 62 62 52 52 51 50 49 48 47 46 46 45 44 43 42 42 41 41 40 49 49 49 48 48 48 48 48 48 47 47 47 46 46 45 44 44 43 42 42 41 41 41 40 40 40 40 40 40 40 40 40 40
62 63 63 63 64 64 64 64 64 64 64 63 63 63 63 63 63 63 62 62 62 62 52 51 51 50 49 48 47 46 45 44 43 42 42 41 40 40 40 39 39 39 39 48 48 48 48 48 48 47 47 46 46 45 44 44 43 42 41 41 40 40 40 40 40 40 40 40 40 40 40 41
62 62 62 62 62 62 62 62 62 62 62 61 61 61 61 61 61 61 61 61 61 61 61 51 50 50 49 48 47 46 45 44 43 42 41 40 40 39 39 39 39 39 39 39 39 39 39 48 48 48 47 47 46 45 44 43 43 42 41 40 40 40 39 39 39 39 40 40 40 40 41 41
61 61 61 61 61 61 61 61 60 60 60 60 60 60 60 60 60 60 60 60 60 60 60 59 50 49 48 47 46 45 44 43 42 41 41 40 39 39 39 39 39 39 39 39 39 39 39 39 39 39 38 46 46 45 44 43 42 42 41 40 40 39 39 39 39 39 39 40 40 40 41 41
60 60 60 60 60 60 60 59 59 59 59 59 59 59 59 59 59 59 59 59 59 59 59 59 58 48 48 47 46 45 44 43 42 41 40 40 39 39 39 38 38 38 39 39 39 39 39 39 39 38 38 37 37 36 35 43 42 42 41 40 40 39 39 39 39 39 39 40 40 40 40 41
59 59 59 59 59 59 59 58 58 58 58 58 58 58 58 58 58 58 58 58 58 58 58 57 57 56 56 46 45 44 43 43 42 41 40 40 39 39 39 38 38 38 38 38 38 38 38 38 38 38 37 37 36 35 35 34 33 33 32 41 40 40 40 39 39 39 40 40 40 40 40 40
57 58 58 58 58 58 58 58 58 57 57 57 57 57 57 57 57 57 57 57 57 57 57 56 56 55 55 54 44 44 43 42 42 41 40 40 39 39 39 39 38 38 38 38 38 38 38 38 37 37 37 36 36 35 34 34 33 33 32 32 32 31 31 40 40 40 40 40 40 40 40 40
56 56 56 57 57 57 57 57 57 57 57 57 57 57 57 57 57 56 56 56 56 55 55 55 54 54 54 53 53 43 43 42 42 41 41 40 40 39 39 39 38 38 38 38 37 37 37 37 36 36 36 35 35 35 34 34 33 33 33 32 32 32 32 31 31 31 31 40 39 39 39 39
54 55 55 55 56 56 56 56 57 57 57 57 57 57 56 56 56 56 55 55 54 54 54 53 53 53 52 52 52 51 51 42 42 41 41 41 40 40 39 39 39 38 38 37 37 37 36 36 35 26 26 26 25 25 25 25 33 33 33 33 33 32 32 32 32 31 31 31 30 30 30 38
53 53 54 54 55 55 56 56 56 56 56 56 56 56 56 56 55 55 54 54 53 53 52 52 52 51 51 51 51 51 51 51 41 41 41 41 41 40 40 39 39 38 38 37 36 36 35 35 35 34 34 25 25 25 25 25 25 24 24 33 33 33 33 32 32 31 31 31 30 30 29 29
52 52 53 53 54 54 55 55 56 56 56 56 56 56 55 55 55 54 53 53 52 52 51 51 51 50 50 50 50 50 50 50 50 41 41 41 41 40 40 39 39 38 37 37 36 35 35 34 34 33 33 33 33 33 24 24 25 25 25 25 25 24 33 33 32 32 31 30 30 29 29 28
