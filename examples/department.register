Register on 2027-01-07

DOCUMENT       LOCATION  STATUS
acme           offsite   kept for retention of acme-prices through 2030-06-15
  acme-prices  archive   kept for retention through 2030-06-15
birch          offsite   kept for hold lee-v-birch
  birch-term   offsite   kept for hold lee-v-birch
cedar          none      no stored copy, not certified: purging stopped for late hold cedar-claim
dune           none      no stored copy, not certified: no report from offsite

HOLD         FAMILY  PLACED      OUTCOME
tax-audit    birch   2021-05-12  acknowledged on 2021-06-01, released on 2025-01-31
lee-v-birch  birch   2024-11-04  acknowledged on 2024-11-09
cedar-claim  cedar   2024-10-02  TOO LATE: destruction began on 2024-10-06
