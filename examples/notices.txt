# Notices of the Northbank Futures Exchange
N20-11 effective 2021-03-01: Old block trade rule withdrawn
N21-04 effective 2021-03-01: Larger orders and faster reports
N21-06 postpones N21-04 to 2021-06-01: Members need more time
T22-01 trial 2022-01-10 until 2022-07-11: Pro-rata matching
N22-09 extends T22-01 until 2022-10-03
N23-01 effective 2023-02-06: Later cancellations
N23-02 effective 2023-02-13: Old deadline withdrawn
