Page A1 · News · 3 columns × 6 in
                 1                       2                       3
   0 ┌───────────────────────────────────────────────────────────────────────┐
     │                                 flood                                 │
     │                               13.75 in                                │
     │                                 of 19                                 │
     │                                                                       │
     │                                                                       │
     │                                                                       │
     │                                                                       │
3.75 │                                               ┌───────────────────────┤
     │                                               │»»»»»»» see B1 »»»»»»»»│
   4 │                       ┌───────────────────────┴───────────────────────┤
     │                       │░░░░░░░░░░░░░░░░░░ Ace Ford ░░░░░░░░░░░░░░░░░░░│
     │                       │░░░░░░░░░░░░░░░░░░░░ ad 1 ░░░░░░░░░░░░░░░░░░░░░│
     │                       │░░░░░░░░░░░░░░░░░░░░░ 2×2 ░░░░░░░░░░░░░░░░░░░░░│
   6 └───────────────────────┴───────────────────────────────────────────────┘
  col 1-3  0-6 in  flood  13.75 in of 19, priority 1, see B1
  col 2-3  4-6 in  ad 1   Ace Ford, 2×2, cars, fixed

Page B1 · Sports · 3 columns × 6 in
                 1                       2                       3
   0 ┌───────────────────────┬───────────────────────┬───────────────────────┐
     │»»»»»»» from A1 »»»»»»»│         flood         │           ·           │
0.25 ├───────────────────────┘        5.25 in        │           ·           │
     │                     of 19                     │           ·           │
     │                                               │           ·           │
     │                                               │           ·           │
     │                                               │           ·           │
2.75 ├───────────────────────────────────────────────┘           ·           │
     │           ·                       ·                       ·           │
     │           ·                       ·                       ·           │
     │           ·                       ·                       ·           │
     │           ·                       ·                       ·           │
     │           ·                       ·                       ·           │
   6 └───────────────────────────────────────────────────────────────────────┘
  col 1-2  0-2.75 in  flood  5.25 in of 19, priority 1, from A1

Report
Ads placed: 1 of 1
Stories placed: 1 of 1
