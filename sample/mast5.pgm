P2
# Mast 5: signal in dBm plus 150
72 24
99
35 35 45 45 45 46 46 46 47 47 48 48 49 49 50 50 51 51 51 52 52 52 52 52 53 53 53 53 53 54 54 54 54 55 55 55 55 56 56 56 56 56 56 56 55 55 46 45 45 44 44 44 52 52 51 51 51 51 50 50 50 50 49 49 49 49 48 48 48 47 47 46
35 35 35 35 45 45 46 46 47 47 48 49 49 50 51 51 52 52 52 53 53 53 53 53 53 53 53 53 53 54 54 54 55 55 56 56 57 57 57 57 57 57 57 57 57 47 47 46 46 45 44 44 52 52 51 51 51 51 50 50 50 50 50 50 50 50 49 49 49 48 48 47
35 35 35 35 36 36 36 46 47 48 48 49 50 51 51 52 53 53 53 53 54 54 54 54 53 53 53 54 54 54 54 55 55 56 56 57 58 58 58 59 59 59 59 59 58 49 48 47 46 46 45 53 52 52 51 51 51 51 51 51 51 51 51 51 51 50 50 50 49 49 48 48
35 35 35 35 35 36 36 37 38 48 49 50 50 51 52 53 53 54 54 54 54 54 54 54 54 54 54 54 54 55 55 55 56 57 57 58 59 59 60 60 60 60 60 60 59 50 49 48 47 46 54 54 53 52 52 51 51 51 51 51 51 51 51 51 51 51 51 50 50 49 49 48
35 35 35 35 36 36 37 37 38 39 40 50 51 52 53 53 54 54 55 55 55 55 55 55 55 55 55 55 55 55 56 56 57 58 58 59 60 60 61 61 62 62 61 61 60 51 50 49 48 56 55 54 53 53 52 52 51 51 51 51 51 51 52 52 52 51 51 51 50 50 49 48
35 35 35 36 36 36 37 38 38 39 40 41 42 52 53 53 54 55 55 55 55 55 55 55 55 55 56 56 56 56 57 58 58 59 60 60 61 62 62 62 63 63 62 62 61 52 51 50 58 57 56 55 54 54 53 52 52 52 52 52 52 52 52 52 52 52 51 51 50 50 49 48
36 36 36 36 37 37 38 38 39 40 41 41 42 43 44 44 54 55 55 55 56 56 56 56 56 56 57 57 57 58 58 59 60 60 61 62 62 63 63 63 64 63 63 63 62 53 52 60 59 58 57 56 55 55 54 53 53 53 52 52 52 52 52 52 52 52 51 51 50 50 49 48
36 36 37 37 37 38 38 39 39 40 41 42 42 43 44 44 45 45 55 55 56 56 56 57 57 57 58 58 59 59 60 61 61 62 63 63 64 64 64 64 64 64 64 64 63 53 61 61 60 59 58 57 56 56 55 55 54 54 53 53 53 52 52 52 52 51 51 51 50 50 49 48
37 37 37 38 38 39 39 39 40 41 41 42 42 43 43 44 45 45 46 46 56 56 57 57 58 58 59 60 60 61 62 62 63 64 64 65 65 65 66 66 65 65 65 64 64 63 62 61 61 60 59 58 58 57 56 56 55 55 54 54 53 53 52 52 51 51 51 50 50 49 49 48
37 38 38 39 39 39 40 40 41 41 41 42 42 43 43 44 44 45 45 46 47 47 57 58 59 60 60 61 62 63 63 64 65 65 66 66 67 67 67 67 66 66 66 65 64 64 63 62 62 61 60 60 59 58 58 57 56 56 55 54 54 53 52 52 51 51 50 50 49 49 48 48
38 38 39 39 40 40 41 41 41 41 42 42 42 42 43 43 44 44 45 46 47 48 58 59 60 61 62 63 64 64 65 66 67 67 68 68 69 69 69 68 68 67 67 66 65 64 64 63 63 62 61 61 60 59 59 58 57 56 56 55 54 53 52 51 51 50 50 49 49 48 48 48
38 39 39 40 41 41 41 41 42 42 42 42 42 42 43 43 43 44 45 46 47 48 58 59 60 61 63 64 65 66 67 68 69 69 70 70 71 71 71 70 69 69 68 67 66 65 65 64 63 63 62 62 61 60 60 59 58 57 56 55 54 53 52 51 51 50 49 49 48 48 48 48
38 39 40 41 41 41 42 42 42 42 42 42 42 42 42 43 43 44 45 46 47 48 58 59 61 62 64 65 66 67 68 69 70 71 72 73 73 73 73 72 72 71 69 68 67 66 66 65 64 64 63 63 62 61 61 60 59 58 57 56 55 53 52 51 50 50 49 48 48 48 48 47
39 39 40 41 41 42 42 42 42 42 42 42 42 42 42 43 43 44 45 46 47 48 58 60 61 63 64 66 67 68 70 71 72 73 74 75 76 76 76 76 74 73 71 70 68 67 66 66 65 64 64 63 62 62 61 60 59 58 57 56 55 54 52 51 50 50 49 48 48 48 47 47
48 48 49 50 50 51 51 42 42 42 42 42 42 42 43 43 43 44 45 46 47 48 59 60 62 63 65 66 67 69 70 72 73 74 76 78 79 80 81 80 78 75 73 71 70 68 67 66 65 65 64 63 63 62 61 60 59 58 57 56 55 54 53 51 50 50 49 48 48 48 48 48
48 48 49 50 50 50 51 51 51 51 51 51 51 52 52 52 53 53 54 55 56 58 59 60 62 63 65 66 67 69 70 72 74 75 77 80 83 85 87 85 81 78 75 73 71 69 68 67 66 65 64 63 63 62 61 60 59 58 57 56 55 54 53 52 51 50 49 49 48 48 48 48
47 48 49 49 50 50 50 51 51 51 51 51 52 52 52 53 53 54 55 56 57 58 59 60 62 63 64 66 67 69 70 72 74 75 78 81 84 89 97 89 83 79 76 73 71 70 68 67 66 65 64 63 62 61 61 60 59 58 57 56 55 54 53 52 51 50 50 49 49 48 48 48
47 47 48 48 49 49 50 50 50 51 51 51 52 52 53 53 54 55 55 56 57 58 59 60 61 62 64 65 66 68 69 71 73 75 77 80 83 86 87 86 82 79 76 74 72 70 68 67 66 65 64 63 62 61 60 59 58 57 56 56 55 54 53 52 52 51 50 50 49 49 49 48
46 47 47 48 48 49 49 50 50 51 51 52 52 53 53 54 55 55 56 57 57 58 59 60 61 62 63 64 65 67 68 70 71 73 75 77 80 81 82 81 80 77 75 73 71 70 68 67 65 64 63 62 61 60 59 58 57 57 56 55 55 54 53 53 52 52 51 51 50 50 49 49
46 46 47 47 47 48 48 49 50 50 51 52 52 53 54 54 55 56 56 57 58 58 59 60 60 61 62 63 64 65 67 68 70 71 73 75 76 78 78 78 77 76 74 72 71 69 68 66 65 64 62 61 60 59 58 57 57 56 55 55 54 54 53 53 53 52 52 51 51 50 49 49
46 46 46 46 47 47 48 48 49 50 51 52 52 53 54 55 56 56 57 57 58 58 59 59 60 60 61 62 63 64 65 66 68 69 71 72 74 75 75 75 75 74 73 71 70 69 67 66 64 63 61 60 59 58 57 56 56 55 55 54 54 54 54 53 53 53 52 52 51 51 50 49
45 45 45 46 46 47 47 48 49 50 51 52 53 53 54 55 56 56 57 57 58 58 59 59 59 60 60 61 62 63 64 65 66 67 69 70 71 72 73 73 73 72 71 70 69 68 66 65 63 53 52 50 49 48 47 47 55 55 54 54 54 54 54 53 53 53 53 52 51 51 50 49
45 45 45 45 46 46 47 48 48 49 50 51 52 53 54 55 56 57 57 57 58 58 58 58 59 59 59 60 60 61 62 63 64 66 67 68 69 70 70 71 71 70 70 69 68 67 65 64 63 61 60 50 48 47 47 46 45 45 45 54 53 53 53 53 53 53 53 52 52 51 50 49
45 45 45 45 45 46 47 47 48 49 50 51 52 53 54 55 56 56 57 57 57 58 58 58 58 58 59 59 60 60 61 62 63 64 65 66 67 68 68 69 69 69 68 67 66 65 64 63 62 60 59 58 57 47 46 45 45 45 44 44 44 44 53 53 53 53 52 52 51 51 50 49
