P2
# Mast 6: signal in dBm plus 150
72 24
99
37 38 38 39 40 41 41 42 42 42 42 42 42 42 42 42 41 41 41 41 41 41 41 42 43 43 44 45 46 46 47 48 39 40 40 40 41 41 40 40 40 40 40 40 40 49 49 49 50 50 51 51 52 53 54 54 55 55 56 56 56 56 55 55 54 54 53 52 52 51 51 51
37 38 38 39 40 41 41 42 42 42 43 43 42 42 42 42 41 41 41 41 41 41 42 42 43 43 44 45 46 47 48 48 49 49 41 41 41 41 41 41 40 40 40 40 40 49 49 50 50 51 51 52 53 54 54 55 56 56 56 57 57 56 56 56 55 54 54 53 53 52 52 51
37 38 39 39 40 41 41 42 42 42 43 43 42 42 42 42 42 41 41 41 41 42 42 42 43 44 44 45 46 47 48 48 49 49 50 41 41 41 41 41 41 41 41 41 41 50 50 50 51 51 52 53 54 54 55 56 56 57 57 57 57 57 57 56 56 55 55 54 54 53 53 52
37 38 39 39 40 41 41 42 42 42 42 42 42 42 42 42 42 42 42 42 42 42 43 43 44 44 45 46 46 47 48 48 49 49 50 50 50 41 41 41 41 41 41 41 41 51 51 51 52 52 53 54 54 55 56 56 57 57 58 58 58 58 58 57 57 56 56 55 55 54 54 53
38 38 39 39 40 40 41 41 41 42 42 42 42 42 42 42 42 42 42 42 43 43 43 44 44 45 45 46 46 47 48 48 49 49 50 50 50 50 51 42 42 42 42 42 42 52 52 53 53 54 54 55 55 56 57 57 57 58 58 58 58 58 58 58 58 57 57 56 56 55 55 55
29 30 30 30 31 40 40 41 41 41 41 42 42 42 42 42 43 43 43 43 43 44 44 44 45 45 46 46 47 47 48 48 48 49 49 50 50 50 51 51 42 43 43 43 44 53 53 54 54 55 55 56 56 57 57 58 58 58 58 59 59 59 59 59 58 58 58 58 57 57 57 56
30 30 30 30 30 31 31 31 31 41 41 41 41 42 42 43 43 43 44 44 44 45 45 45 46 46 46 46 47 47 47 48 48 48 49 49 50 50 51 51 52 52 44 44 45 54 55 55 56 56 56 57 57 58 58 58 58 59 59 59 59 59 59 59 59 59 59 59 59 59 58 58
30 30 30 30 30 30 30 30 31 31 31 32 32 33 42 43 43 44 44 45 45 46 46 46 46 46 47 47 47 47 47 47 48 48 48 49 49 50 51 51 52 53 54 54 46 55 56 57 57 57 58 58 58 58 59 59 59 59 59 60 60 60 60 60 60 61 61 60 60 60 60 59
31 31 30 30 30 30 30 30 30 30 31 31 32 32 33 34 35 35 45 45 46 46 47 47 47 47 47 47 47 47 47 47 47 48 48 49 49 50 51 52 52 53 54 55 56 57 57 58 58 58 59 59 59 59 59 59 60 60 60 60 60 61 61 61 62 62 62 62 62 62 61 61
31 31 30 30 30 30 30 30 30 30 31 31 32 32 33 34 35 36 36 37 37 38 47 47 47 47 47 47 47 47 47 47 47 47 48 48 49 50 51 52 53 54 55 56 57 57 58 59 59 60 60 60 60 60 60 60 61 61 61 61 62 62 62 63 63 63 63 63 63 63 63 62
31 31 31 30 30 30 30 30 30 30 30 31 32 32 33 34 35 36 36 37 38 38 47 48 48 48 47 47 47 47 47 47 47 48 48 49 49 50 51 52 53 54 55 56 57 58 59 60 60 60 61 61 61 61 61 61 62 62 62 63 63 63 64 64 64 65 65 65 65 65 64 64
31 31 31 30 30 30 30 30 30 30 31 31 32 32 33 34 35 36 37 37 38 38 47 48 48 48 48 47 47 47 47 47 47 48 48 49 50 50 51 52 54 55 56 57 58 59 59 60 61 61 61 62 62 62 62 63 63 63 64 64 65 65 66 66 66 66 66 66 66 66 65 65
31 31 31 30 30 30 30 30 30 30 31 31 32 33 33 34 35 36 36 37 38 38 47 47 48 48 48 48 48 48 48 48 48 48 49 49 50 51 52 53 54 55 56 57 58 59 60 60 61 61 62 62 63 63 64 64 65 65 66 66 67 67 68 68 68 68 68 68 67 67 66 65
31 31 31 31 30 30 30 31 31 31 31 32 32 33 34 34 35 36 36 37 37 38 47 47 47 47 48 48 48 48 48 48 48 49 49 50 51 51 52 53 54 55 56 57 58 59 60 60 61 62 62 63 64 64 65 66 66 67 68 69 70 70 71 71 71 70 70 69 68 68 67 66
39 40 40 40 40 40 40 40 40 32 32 32 33 33 34 34 35 35 36 36 37 37 46 47 47 47 47 48 48 48 48 49 49 50 50 51 51 52 53 53 54 55 56 57 58 58 59 60 61 62 63 63 64 65 66 67 68 70 71 72 73 73 74 74 73 72 72 70 69 68 67 66
39 39 40 40 40 40 41 41 41 41 42 42 42 43 43 43 44 44 44 45 45 45 46 46 46 47 47 48 48 49 49 49 50 50 51 51 52 53 53 54 54 55 56 56 57 58 59 60 61 62 63 64 65 66 67 69 70 72 73 75 76 77 78 77 76 75 73 72 70 69 67 66
39 39 40 40 40 41 41 42 42 42 42 43 43 43 43 43 43 44 44 44 44 45 45 45 46 46 47 48 48 49 49 50 51 51 52 52 53 53 54 54 55 55 56 56 57 58 58 59 60 61 63 64 65 67 68 70 72 74 76 78 80 82 82 82 80 77 75 73 71 69 67 66
38 39 40 40 41 41 42 42 43 43 43 43 43 43 43 43 43 43 43 43 44 44 44 45 45 46 47 48 48 49 50 51 51 52 52 53 53 54 54 54 55 55 55 56 56 57 58 59 60 61 62 64 66 67 69 71 73 76 78 81 84 87 89 87 83 80 76 74 71 69 67 66
38 39 39 40 41 42 42 43 43 43 44 44 44 44 43 43 43 43 43 43 43 44 44 44 45 46 47 48 48 49 50 51 52 52 53 53 54 54 54 54 55 55 55 55 56 57 57 58 59 61 62 64 66 67 69 72 74 76 79 82 86 91 99 91 85 81 77 74 71 69 67 65
38 39 39 40 41 42 42 43 43 44 44 44 44 44 43 43 43 43 43 43 43 43 44 44 45 46 47 48 49 49 50 51 52 53 53 54 54 54 54 54 55 55 55 55 56 56 57 58 59 60 62 64 65 67 69 72 74 76 79 82 85 88 89 87 83 80 76 73 71 69 67 65
38 39 39 40 41 42 42 43 43 44 44 44 44 44 43 43 43 43 43 43 43 43 44 44 45 46 47 47 48 49 50 51 52 53 53 54 54 54 54 54 55 55 55 55 56 56 57 58 59 60 62 63 65 67 69 71 73 75 77 80 82 83 83 82 80 77 75 72 70 68 66 65
38 39 39 40 41 42 42 43 43 43 44 44 44 44 43 43 43 43 43 43 43 43 44 44 45 46 47 47 48 49 50 51 52 52 53 53 54 54 54 54 54 55 55 55 56 56 57 58 50 51 52 54 56 57 59 70 72 74 75 77 78 79 79 78 77 75 73 71 69 67 66 64
38 39 39 40 41 41 42 42 43 43 43 43 43 43 43 43 43 43 43 43 43 44 44 45 45 46 47 47 48 49 50 51 51 52 52 53 53 54 54 54 54 54 55 55 47 47 48 49 50 51 52 54 55 65 67 69 70 72 73 74 75 75 75 75 74 73 71 69 68 66 65 64
38 39 39 40 40 41 41 42 42 42 43 43 43 43 43 43 43 43 43 44 44 44 45 45 46 46 47 47 48 49 49 50 51 51 52 52 53 53 53 45 45 45 46 46 47 47 48 49 50 51 52 62 63 65 66 67 68 69 70 71 72 72 72 72 71 70 69 68 67 66 64 63
