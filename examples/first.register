Register on 2027-01-07

DOCUMENT       LOCATION  STATUS
acme           offsite   kept for retention of acme-prices through 2030-06-15
  acme-prices  archive   kept for retention through 2030-06-15
birch          offsite   kept for hold lee-v-birch
cedar          none      destroyed, certified on 2024-10-05

HOLD         FAMILY  PLACED      OUTCOME
lee-v-birch  birch   2021-11-04  acknowledged on 2021-11-06
cedar-claim  cedar   2025-02-03  TOO LATE: destruction began on 2024-10-02
