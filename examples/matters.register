Register on 2022-06-01

DOCUMENT        LOCATION  STATUS
acme            archive   kept for hold lee; retention through 2030-01-10
  acme-prices   working   kept for hold lee; retention through 2023-06-01; retention of acme through 2030-01-10
  acme-renewal  -         to be signed on 2025-01-01
birch           none      no stored copy, not certified: purging stopped for late hold lee
  birch-term    working   kept for late hold lee
cedar           none      no stored copy, not certified: purging stopped for late hold lee
dune            working   kept for hold lee (not yet acknowledged); retention through 2028-02-01
elm             working   kept for retention through 2028-02-01

HOLD  FAMILY  PLACED      OUTCOME
lee   acme    2022-03-05  acknowledged on 2022-03-11
lee   birch   2022-03-05  TOO LATE: destruction began on 2022-03-05
lee   cedar   2022-03-05  TOO LATE: destruction began on 2022-03-04
lee   dune    2022-05-30  not yet acknowledged

MATTER  FAMILIES  SECURED  UNSECURED  LOST  GONE  RELEASED  STATUS
lee     4         2        2          1     1     0         NOT SECURE
