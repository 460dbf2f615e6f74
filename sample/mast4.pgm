P2
# Mast 4: signal in dBm plus 150
72 24
99
49 50 50 50 51 52 52 53 53 54 54 54 54 54 54 54 54 53 53 52 52 52 51 51 51 50 50 50 50 41 41 41 41 42 42 41 41 41 41 40 40 39 39 38 37 37 36 26 26 35 34 34 34 34 34 34 34 34 34 34 34 34 34 34 33 33 32 41 40 40 39 38
50 51 51 52 52 52 53 53 54 54 54 54 54 54 54 54 54 54 54 53 53 53 52 52 52 52 52 51 42 42 42 42 42 42 42 41 41 41 41 40 40 39 39 38 38 28 28 36 36 35 35 35 35 35 34 34 34 34 34 34 34 34 33 33 33 41 41 41 40 40 39 39
52 52 52 53 53 53 53 54 54 54 54 54 55 55 55 55 55 55 54 54 54 54 54 54 53 53 53 44 43 43 43 42 42 42 42 41 41 41 40 40 40 39 39 38 38 38 37 37 37 36 36 36 36 35 35 35 34 34 34 34 33 33 42 42 41 41 41 41 40 40 40 39
53 53 54 54 54 54 54 54 54 54 55 55 55 55 55 55 55 55 55 55 55 55 55 55 55 55 54 45 44 44 44 43 43 42 42 41 41 40 40 40 39 39 39 48 48 38 38 38 38 37 37 37 36 36 36 35 35 34 34 42 42 42 41 41 41 41 41 40 40 40 40 40
54 55 55 55 55 55 55 55 55 55 55 55 55 55 55 55 56 56 56 56 56 57 57 56 56 56 47 46 46 45 44 44 43 42 42 41 41 40 40 39 39 39 48 48 48 39 39 39 39 38 38 38 37 37 36 35 44 43 43 42 42 41 41 41 40 40 40 40 40 40 40 41
55 56 56 56 56 56 56 56 55 55 55 55 55 56 56 56 56 57 57 57 58 58 58 58 58 48 48 47 47 46 45 44 43 42 42 41 40 40 40 39 48 48 48 48 48 39 39 39 39 39 39 38 38 37 45 45 44 43 43 42 41 41 40 40 40 40 40 40 40 41 41 41
56 57 57 57 57 57 57 56 56 56 56 56 56 56 57 57 57 58 58 58 59 59 59 59 59 49 49 48 47 47 46 45 44 43 42 41 41 40 49 49 48 48 48 49 49 40 40 40 40 40 39 48 47 47 46 45 44 43 43 42 41 41 40 40 40 40 40 40 40 41 41 41
57 57 58 58 58 58 57 57 57 57 57 57 57 57 58 58 58 59 59 60 60 60 60 60 51 50 50 49 48 47 46 45 44 43 42 42 50 49 49 49 49 49 49 49 49 40 40 40 49 49 49 48 48 47 46 45 44 43 43 42 41 41 40 40 40 40 40 40 41 41 41 41
58 58 58 58 58 58 58 58 58 58 58 58 59 59 59 59 60 60 60 61 61 61 61 52 51 51 50 50 49 48 47 46 45 44 43 51 51 50 50 49 49 49 49 49 49 49 49 49 49 49 49 48 48 47 46 45 44 44 43 42 42 41 41 40 40 40 40 40 41 41 41 41
58 58 59 59 59 59 59 59 59 60 60 60 60 60 61 61 61 62 62 62 62 62 53 52 52 52 51 50 49 48 47 47 46 54 53 52 51 51 50 50 50 50 50 49 49 49 49 49 49 49 48 48 47 47 46 45 45 44 43 43 42 41 41 41 41 41 41 41 41 41 41 41
58 58 59 59 60 60 60 61 61 61 62 62 62 62 63 63 63 63 63 63 63 63 53 53 52 52 51 50 50 49 48 56 55 54 54 53 52 52 51 51 50 50 50 50 50 49 49 49 49 48 48 48 47 47 46 45 45 44 44 43 43 42 42 41 41 41 41 41 41 41 41 41
58 58 59 60 60 61 61 62 62 63 63 64 64 65 65 65 65 65 65 64 64 64 54 53 53 52 51 51 50 58 57 57 56 55 55 54 53 53 52 52 51 51 50 50 50 49 49 49 48 48 48 47 47 46 46 45 45 44 44 44 43 43 43 42 42 42 42 41 41 41 41 41
58 58 59 60 61 62 62 63 64 65 66 66 67 67 67 67 67 67 66 66 65 64 55 54 53 52 52 51 59 58 58 57 57 56 56 55 54 54 53 53 52 52 51 50 50 49 49 48 48 47 47 47 46 46 46 45 45 45 44 44 44 44 43 43 43 42 42 42 41 41 41 40
57 58 59 60 61 62 63 65 66 67 68 69 69 70 70 70 70 69 68 67 66 65 55 54 53 53 61 60 59 59 58 58 57 57 56 56 55 55 54 54 53 52 51 51 50 49 48 48 47 47 46 46 46 46 45 45 45 45 45 45 45 44 44 44 43 43 42 42 41 41 40 40
57 58 59 61 62 63 65 66 67 69 70 71 72 72 73 73 72 71 70 69 68 66 56 55 63 62 61 60 60 59 59 58 58 57 57 57 56 56 55 54 53 53 52 51 50 49 48 48 47 46 46 46 45 45 45 45 45 45 45 45 45 45 45 44 44 43 43 42 42 41 40 40
57 58 60 61 62 64 65 67 69 70 72 73 74 75 76 76 75 74 73 71 69 68 66 65 63 62 61 60 60 59 59 59 58 58 58 57 57 56 56 55 54 53 52 51 50 49 48 47 47 46 46 45 45 45 45 45 45 45 46 46 46 45 45 45 44 44 43 42 42 41 40 39
58 59 60 61 63 64 66 68 70 72 74 76 77 78 79 79 78 77 75 73 71 69 67 65 64 63 62 61 60 60 59 59 59 58 58 58 57 57 56 55 54 53 52 51 50 49 48 47 47 46 45 45 45 45 45 45 45 46 46 46 46 46 45 45 45 44 43 43 42 41 40 39
58 59 60 62 63 65 67 69 71 73 75 77 80 82 83 83 82 80 78 75 72 70 68 66 65 63 62 61 61 60 60 59 59 59 58 58 57 57 56 55 54 53 52 51 50 49 48 47 47 46 46 45 45 45 45 45 45 46 46 46 46 46 45 45 45 44 43 43 42 41 40 39
58 59 61 62 64 65 67 69 71 74 76 79 81 85 88 89 87 83 80 76 74 71 69 67 65 64 63 62 61 60 60 59 59 58 58 58 57 56 56 55 54 53 52 51 50 49 48 48 47 46 46 46 45 45 45 45 45 45 46 46 46 45 45 45 44 44 43 42 42 41 40 40
59 60 61 62 64 66 67 69 71 73 76 79 82 86 91 99 90 85 81 77 74 72 69 68 66 64 63 62 61 61 60 59 59 58 58 57 57 56 55 55 54 53 52 51 50 50 49 48 47 47 46 46 46 46 45 45 45 45 45 45 45 45 45 44 44 43 43 42 42 41 40 40
59 60 62 63 64 66 67 69 71 73 75 77 80 83 87 88 86 83 80 77 74 72 70 68 66 65 64 63 62 61 60 59 59 58 57 57 56 55 55 54 53 53 52 51 50 50 49 49 48 47 47 47 46 46 46 46 45 45 45 45 45 44 44 44 43 43 42 42 42 41 41 40
60 61 62 63 64 65 67 68 70 71 73 75 77 80 81 82 81 80 77 75 73 71 70 68 67 65 64 63 62 61 60 59 58 57 57 56 55 55 54 53 53 52 52 51 51 50 50 49 49 39 39 38 38 37 37 37 45 45 45 44 44 44 43 43 43 42 42 42 41 41 41 41
60 61 62 63 64 65 66 67 68 70 71 73 74 76 77 77 77 76 75 74 72 71 69 68 67 66 64 63 62 61 60 59 58 57 56 55 54 54 53 53 52 52 51 51 51 50 50 50 49 49 48 48 47 47 46 46 45 45 44 44 43 43 43 42 42 33 33 32 32 32 32 32
61 61 62 63 64 64 65 66 67 68 69 70 71 72 73 73 73 73 72 72 71 70 69 68 67 66 64 63 62 61 60 58 57 56 55 54 54 53 52 52 51 51 51 51 51 50 50 50 50 49 49 48 48 47 47 46 45 45 44 43 43 42 42 42 41 41 41 41 41 41 41 41
