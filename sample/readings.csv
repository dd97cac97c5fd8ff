date,row,column,wall
2022-10-11,1,12,1.19
2022-10-11,1,15,1.16
2022-10-11,1,18,1.21
2022-10-11,1,19,1.19
2022-10-11,1,21,1.10
2022-10-11,1,22,1.11
2022-10-11,1,24,1.17
2022-10-11,1,29,1.17
2022-10-11,1,30,1.11
2022-10-11,1,32,1.17
2022-10-11,1,33,1.19
2022-10-11,1,34,1.12
2022-10-11,2,10,1.17
2022-10-11,2,11,1.14
2022-10-11,2,14,1.18
2022-10-11,2,16,1.23
2022-10-11,2,18,1.17
2022-10-11,2,28,1.12
2022-10-11,2,29,1.18
2022-10-11,3,7,1.12
2022-10-11,3,15,1.20
2022-10-11,3,20,1.21
2022-10-11,3,23,1.21
2022-10-11,3,24,1.09
2022-10-11,3,28,1.20
2022-10-11,3,33,1.18
2022-10-11,4,2,1.15
2022-10-11,4,10,1.17
2022-10-11,4,25,1.22
2022-10-11,4,27,1.20
2022-10-11,5,41,1.18
2022-10-11,6,29,1.20
2022-10-11,8,18,1.15
2022-10-11,10,6,1.19
2022-10-11,12,53,1.17
2022-10-11,13,35,1.13
2022-10-11,14,17,1.21
2022-10-11,15,18,1.16
2022-10-11,16,33,1.16
2022-10-11,17,15,1.14
2022-10-11,18,5,1.13
2022-10-11,18,11,1.22
2022-10-11,18,40,1.18
2022-10-11,18,41,1.15
2022-10-11,18,46,1.16
2022-10-11,19,8,1.17
2022-10-11,19,42,1.19
2022-10-11,20,3,1.17
2022-10-11,20,26,1.20
2022-10-11,20,39,1.23
2022-10-11,20,42,1.13
2022-10-11,20,47,1.17
2022-10-11,21,4,1.19
2022-10-11,21,40,1.14
2022-10-11,21,46,1.15
2022-10-11,21,49,1.19
2022-10-11,22,33,1.18
2022-10-11,22,38,1.16
2022-10-11,22,43,1.18
2022-10-11,22,47,1.14
2022-10-11,23,34,1.15
2022-10-11,23,41,1.17
2022-10-11,23,49,1.12
2022-10-11,24,45,1.15
2022-10-11,24,48,1.14
2022-10-11,25,36,1.14
2022-10-11,25,40,1.20
2022-10-11,25,43,1.15
2022-10-11,25,44,1.22
2022-10-11,26,41,1.13
2022-10-11,26,43,1.09
2022-10-11,26,47,1.18
2022-10-11,27,2,1.17
2022-10-11,28,22,1.15
2022-10-11,29,40,1.14
2022-10-11,30,60,1.18
2022-10-11,31,43,1.23
2022-10-11,36,20,1.20
2022-10-11,36,44,1.15
2024-10-15,1,11,1.00
2024-10-15,1,12,1.05
2024-10-15,1,15,1.04
2024-10-15,1,18,1.01
2024-10-15,1,19,1.02
2024-10-15,1,21,1.06
2024-10-15,1,22,1.02
2024-10-15,1,24,1.04
2024-10-15,1,25,1.14
2024-10-15,1,26,0.97
2024-10-15,1,28,1.02
2024-10-15,1,29,1.00
2024-10-15,1,30,1.00
2024-10-15,1,32,0.99
2024-10-15,1,33,0.99
2024-10-15,1,34,1.07
2024-10-15,2,10,1.12
2024-10-15,2,11,1.00
2024-10-15,2,14,1.00
2024-10-15,2,16,1.08
2024-10-15,2,17,1.14
2024-10-15,2,18,1.00
2024-10-15,2,25,1.10
2024-10-15,2,26,1.02
2024-10-15,2,28,0.93
2024-10-15,2,29,1.08
2024-10-15,3,7,1.01
2024-10-15,3,15,1.10
2024-10-15,3,16,1.02
2024-10-15,3,20,1.10
2024-10-15,3,23,1.09
2024-10-15,3,24,0.92
2024-10-15,3,28,1.09
2024-10-15,3,30,1.15
2024-10-15,3,33,1.05
2024-10-15,4,2,1.09
2024-10-15,4,10,1.11
2024-10-15,4,20,1.06
2024-10-15,4,25,1.09
2024-10-15,4,27,1.07
2024-10-15,5,4,1.07
2024-10-15,5,41,1.10
2024-10-15,6,29,1.20
2024-10-15,8,18,1.11
2024-10-15,10,6,1.12
2024-10-15,12,26,1.13
2024-10-15,12,53,1.16
2024-10-15,13,35,1.04
2024-10-15,14,17,1.15
2024-10-15,15,18,1.10
2024-10-15,16,33,1.14
2024-10-15,17,15,1.10
2024-10-15,17,44,1.13
2024-10-15,18,5,1.06
2024-10-15,18,11,1.18
2024-10-15,18,40,1.17
2024-10-15,18,41,1.05
2024-10-15,18,46,1.08
2024-10-15,18,48,1.09
2024-10-15,19,8,1.08
2024-10-15,19,42,1.07
2024-10-15,19,45,1.13
2024-10-15,20,3,1.12
2024-10-15,20,26,1.13
2024-10-15,20,39,1.09
2024-10-15,20,42,0.97
2024-10-15,20,47,1.00
2024-10-15,20,56,1.15
2024-10-15,21,4,1.12
2024-10-15,21,40,1.05
2024-10-15,21,46,1.05
2024-10-15,21,49,1.18
2024-10-15,22,33,1.12
2024-10-15,22,38,1.04
2024-10-15,22,40,1.06
2024-10-15,22,43,1.00
2024-10-15,22,44,1.02
2024-10-15,22,47,0.95
2024-10-15,23,34,1.08
2024-10-15,23,40,1.02
2024-10-15,23,41,1.12
2024-10-15,23,42,1.01
2024-10-15,23,49,1.02
2024-10-15,24,6,1.13
2024-10-15,24,44,1.03
2024-10-15,24,45,1.07
2024-10-15,24,48,1.09
2024-10-15,25,36,1.13
2024-10-15,25,40,1.09
2024-10-15,25,43,1.08
2024-10-15,25,44,1.05
2024-10-15,26,41,0.99
2024-10-15,26,43,1.00
2024-10-15,26,47,1.08
2024-10-15,27,2,1.09
2024-10-15,28,22,1.08
2024-10-15,29,22,1.18
2024-10-15,29,40,1.04
2024-10-15,30,60,1.12
2024-10-15,31,43,1.18
2024-10-15,34,16,1.11
2024-10-15,35,11,1.12
2024-10-15,35,35,1.11
2024-10-15,36,20,1.17
2024-10-15,36,44,1.12
2026-10-13,1,11,0.81
2026-10-13,1,12,0.90
2026-10-13,1,15,0.88
2026-10-13,1,16,0.81
2026-10-13,1,18,0.86
2026-10-13,1,19,0.78
2026-10-13,1,21,1.02
2026-10-13,1,22,0.93
2026-10-13,1,24,0.88
2026-10-13,1,25,0.98
2026-10-13,1,26,0.80
2026-10-13,1,28,0.90
2026-10-13,1,29,0.84
2026-10-13,1,30,0.84
2026-10-13,1,32,0.78
2026-10-13,1,33,0.82
2026-10-13,1,34,1.03
2026-10-13,2,10,1.06
2026-10-13,2,11,0.87
2026-10-13,2,14,0.81
2026-10-13,2,16,0.95
2026-10-13,2,17,1.02
2026-10-13,2,18,0.88
2026-10-13,2,24,0.89
2026-10-13,2,25,1.02
2026-10-13,2,26,0.87
2026-10-13,2,28,0.77
2026-10-13,2,29,0.99
2026-10-13,3,7,0.90
2026-10-13,3,15,0.99
2026-10-13,3,16,0.90
2026-10-13,3,20,0.99
2026-10-13,3,23,0.96
2026-10-13,3,24,0.80
2026-10-13,3,28,0.95
2026-10-13,3,30,1.08
2026-10-13,3,33,0.94
2026-10-13,4,2,1.03
2026-10-13,4,10,1.03
2026-10-13,4,20,0.94
2026-10-13,4,25,0.95
2026-10-13,4,27,0.97
2026-10-13,5,4,1.01
2026-10-13,5,17,0.97
2026-10-13,5,41,1.02
2026-10-13,6,29,1.19
2026-10-13,8,18,1.08
2026-10-13,10,6,1.06
2026-10-13,12,26,1.01
2026-10-13,12,53,1.15
2026-10-13,13,35,0.97
2026-10-13,14,17,1.07
2026-10-13,15,18,1.04
2026-10-13,16,33,1.12
2026-10-13,17,15,1.08
2026-10-13,17,44,1.06
2026-10-13,18,5,1.01
2026-10-13,18,11,1.15
2026-10-13,18,40,1.16
2026-10-13,18,41,0.97
2026-10-13,18,46,1.00
2026-10-13,18,48,0.99
2026-10-13,18,57,1.09
2026-10-13,19,8,1.01
2026-10-13,19,42,0.95
2026-10-13,19,45,1.05
2026-10-13,20,3,1.05
2026-10-13,20,26,1.06
2026-10-13,20,39,0.96
2026-10-13,20,42,0.79
2026-10-13,20,47,0.80
2026-10-13,20,56,1.08
2026-10-13,21,4,1.05
2026-10-13,21,40,0.96
2026-10-13,21,41,1.01
2026-10-13,21,46,0.93
2026-10-13,21,49,1.17
2026-10-13,22,33,1.05
2026-10-13,22,38,0.96
2026-10-13,22,40,0.91
2026-10-13,22,43,0.88
2026-10-13,22,44,0.81
2026-10-13,22,47,0.75
2026-10-13,23,34,1.02
2026-10-13,23,40,0.89
2026-10-13,23,41,1.05
2026-10-13,23,42,0.89
2026-10-13,23,45,0.98
2026-10-13,23,49,0.95
2026-10-13,24,6,1.09
2026-10-13,24,44,0.87
2026-10-13,24,45,1.01
2026-10-13,24,47,0.94
2026-10-13,24,48,1.01
2026-10-13,25,36,1.11
2026-10-13,25,40,1.00
2026-10-13,25,43,1.01
2026-10-13,25,44,0.92
2026-10-13,26,41,0.83
2026-10-13,26,43,0.87
2026-10-13,26,47,0.99
2026-10-13,27,2,1.03
2026-10-13,28,22,1.02
2026-10-13,29,22,1.17
2026-10-13,29,40,0.94
2026-10-13,30,13,1.07
2026-10-13,30,60,1.07
2026-10-13,31,43,1.12
2026-10-13,34,16,1.04
2026-10-13,35,11,1.06
2026-10-13,35,35,1.03
2026-10-13,36,20,1.13
2026-10-13,36,44,1.08
