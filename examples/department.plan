# Four contract families, on a network that loses one message in five.
until 2027-01-07
archive after 2 years
offsite after 5 years

lose 20%
duplicate 10%
delay 1 to 9 days
outage offsite from 2026-10-01 through 2027-03-31

# The contract's own period is over, but its amendment keeps the family.
contract acme signed 2015-03-01 keep 7 years
  amendment acme-prices signed 2023-06-15 keep 7 years

# The first hold comes as the contract leaves for offsite storage. The second outlasts it.
contract birch signed 2016-05-10 keep 6 years
  amendment birch-term signed 2018-02-01 keep 6 years
  hold tax-audit placed 2021-05-12 released 2025-01-31
  hold lee-v-birch placed 2024-11-04

# This hold is placed a day after the disposal is ordered. Try other seeds.
contract cedar signed 2017-09-30 keep 7 years
  hold cedar-claim placed 2024-10-02

# This disposal can't be certified while the offsite repository is down.
contract dune signed 2023-11-20 keep 3 years
