P2
# Mast 2: signal in dBm plus 150
72 24
99
50 51 51 52 52 53 53 53 54 54 55 55 56 56 57 58 58 59 60 62 63 64 65 67 68 70 71 72 73 74 75 75 75 74 73 71 70 68 67 66 64 63 62 61 61 60 59 59 58 57 48 47 47 46 46 45 44 43 43 42 41 40 40 39 39 38 38 37 37 37 37 36
51 51 52 52 53 53 54 54 54 54 55 55 55 56 57 57 58 59 60 62 63 65 66 68 70 71 73 75 76 78 79 79 78 77 75 73 71 69 68 66 65 63 62 61 61 51 50 50 49 49 49 48 48 47 46 46 45 44 43 42 41 40 40 39 38 38 37 37 37 36 36 36
51 52 52 53 53 54 54 54 54 55 55 55 55 56 56 57 58 59 60 62 63 65 67 69 71 73 75 77 79 81 83 83 82 80 78 75 72 70 68 66 65 63 62 61 61 51 51 50 50 49 49 49 48 47 47 46 45 44 43 42 41 40 39 39 38 37 37 36 36 36 36 36
51 52 53 53 54 54 54 54 55 55 55 55 55 56 56 57 58 59 60 62 64 65 67 69 72 74 76 79 82 85 88 89 87 83 80 76 73 71 69 67 65 64 62 61 61 51 51 50 50 50 49 49 48 48 47 46 45 44 43 42 41 40 39 38 38 37 37 36 36 36 36 36
51 52 53 53 54 54 54 54 55 55 55 55 55 56 56 57 58 59 60 62 64 65 67 69 72 74 77 79 83 87 92 99 91 85 81 77 74 71 69 67 65 64 62 62 61 51 51 50 50 50 49 49 48 48 47 46 45 44 43 42 41 40 39 38 38 37 37 36 36 36 36 36
51 52 52 53 53 54 54 54 54 55 55 55 55 56 57 57 58 59 61 62 64 65 67 69 71 74 76 79 81 85 88 89 87 83 80 76 74 71 69 67 65 64 63 62 61 51 51 50 50 50 49 49 48 48 47 46 45 44 43 42 41 40 39 39 38 37 37 37 36 36 36 36
51 51 52 52 53 53 54 54 54 55 55 55 56 56 57 58 59 60 61 62 64 65 67 69 70 72 75 77 79 81 83 83 82 80 78 75 73 71 69 67 65 64 63 62 61 51 51 50 50 49 49 48 48 47 46 46 45 44 43 42 41 40 40 39 38 38 37 37 37 37 36 36
50 51 51 52 52 53 53 54 54 54 55 55 56 57 57 58 59 60 61 62 63 65 66 68 69 71 73 74 76 77 78 78 78 77 75 73 71 70 68 67 65 64 63 62 61 51 51 50 49 49 48 47 47 46 46 45 44 43 43 42 41 41 40 39 39 38 38 37 37 37 37 36
49 50 50 51 51 52 53 53 54 54 55 56 56 57 58 58 59 60 61 62 63 64 65 66 68 69 70 71 73 74 74 74 74 73 72 71 70 69 68 66 65 64 63 62 61 60 50 50 49 48 47 47 46 45 45 44 44 43 42 42 41 41 40 40 39 39 38 38 38 37 37 37
49 49 50 50 51 51 52 53 53 54 55 56 56 57 58 59 60 60 61 62 63 64 64 65 66 67 68 69 70 70 71 71 71 71 70 70 69 68 67 66 65 64 63 62 61 60 59 58 57 47 47 46 45 44 44 43 43 42 42 42 41 41 41 40 40 40 39 39 38 38 37 37
48 48 49 49 50 50 51 52 53 54 55 56 56 57 58 59 60 60 61 62 62 54 63 64 64 65 66 66 67 67 68 68 68 68 68 68 67 67 66 65 65 64 63 62 61 60 59 58 57 56 55 54 53 43 43 42 42 42 42 41 41 41 41 41 40 40 40 39 39 38 37 37
48 48 48 49 49 50 51 51 52 53 54 55 56 57 58 59 60 60 61 52 53 53 62 63 63 63 64 64 65 65 65 66 66 66 66 66 66 66 65 65 64 63 63 62 61 59 58 57 56 55 54 53 52 52 51 51 41 41 41 41 41 41 41 41 41 40 40 40 39 38 38 37
47 47 48 48 49 49 50 51 52 53 54 55 56 57 58 59 59 51 51 52 52 52 61 61 62 62 62 62 63 63 63 64 64 64 65 65 65 65 64 64 63 63 62 61 60 59 58 57 55 54 53 52 52 51 51 50 50 50 50 50 41 41 41 41 41 41 40 40 39 38 38 37
47 47 47 48 48 49 50 51 52 53 54 55 56 57 58 49 50 50 51 51 51 51 60 60 60 60 61 61 61 61 62 62 62 63 63 63 63 63 63 63 63 62 61 60 59 58 57 56 55 54 53 52 51 51 50 50 50 50 50 50 50 50 50 41 41 41 40 40 39 38 38 37
47 47 47 48 48 49 50 50 51 52 53 54 55 47 48 49 49 50 50 50 50 50 59 59 59 59 59 60 60 60 60 61 61 61 62 62 62 62 62 62 61 61 60 59 59 58 57 56 54 53 53 52 51 50 50 50 49 49 49 49 50 50 50 50 49 49 49 39 39 38 37 36
47 47 47 48 48 49 49 50 51 52 53 54 46 46 47 48 48 49 49 49 49 49 58 58 58 58 59 59 59 59 59 60 60 60 60 61 61 61 61 60 60 60 59 58 58 57 56 55 54 53 52 52 51 50 50 50 49 49 49 49 49 49 49 49 49 49 48 48 47 47 37 36
47 47 48 48 48 49 50 50 51 52 43 44 45 45 46 47 47 47 48 48 48 48 57 58 58 58 58 58 58 58 59 59 59 59 59 59 59 59 59 59 59 58 58 57 57 56 55 54 54 53 52 52 51 51 50 50 50 49 49 49 49 49 49 48 48 48 47 47 47 46 46 45
47 48 48 48 49 49 50 50 42 42 43 43 44 44 45 45 46 46 46 47 47 56 57 57 57 57 58 58 58 58 58 58 58 58 58 58 58 58 58 57 57 57 56 56 55 55 54 54 53 53 52 52 51 51 50 50 50 49 49 49 48 48 48 48 47 47 47 46 46 45 45 45
48 48 48 49 49 49 41 41 41 42 42 42 43 43 44 44 44 45 45 46 55 55 56 56 57 57 57 57 58 58 58 58 58 57 57 57 57 56 56 56 55 55 55 55 54 54 54 53 53 53 52 52 52 51 51 50 50 49 49 48 48 48 47 47 46 46 46 45 45 45 44 44
48 48 49 49 40 41 41 41 41 41 42 42 42 42 42 43 43 43 44 53 54 55 55 56 56 56 57 57 57 57 57 57 57 57 56 56 56 55 55 54 54 54 53 53 53 53 53 53 53 52 52 52 52 51 51 51 50 49 49 48 48 47 46 46 45 45 45 44 44 44 44 44
48 49 49 40 41 41 41 41 41 41 41 41 41 41 41 41 42 42 52 52 53 54 54 55 56 56 56 57 57 57 57 57 56 56 55 55 54 54 53 53 53 52 52 52 52 52 52 52 52 52 52 52 52 52 51 51 50 49 49 48 47 47 46 45 45 44 44 44 44 43 43 44
48 40 40 40 41 41 41 41 41 41 40 40 40 40 40 40 41 41 51 51 52 53 54 54 55 56 56 56 56 56 56 56 56 55 55 54 53 53 52 52 51 51 51 51 51 51 51 52 52 43 43 43 43 42 42 42 50 49 48 48 47 46 45 45 44 44 43 43 43 43 43 43
39 39 40 40 41 41 41 41 40 40 40 40 40 39 40 40 40 49 50 51 51 52 53 54 54 55 55 56 56 56 56 55 55 54 54 53 52 52 51 51 51 50 50 50 50 51 51 51 51 51 43 43 42 42 42 41 41 49 48 47 46 46 45 44 44 43 43 43 43 43 43 43
39 39 40 40 40 40 40 40 40 40 39 39 39 39 39 39 49 49 49 50 51 51 52 53 54 54 55 55 55 55 55 54 54 54 53 52 52 51 51 50 50 50 50 50 50 50 50 50 51 51 51 42 42 42 41 41 40 40 48 47 46 45 45 44 43 43 43 42 42 42 43 43
