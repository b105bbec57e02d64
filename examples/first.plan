until 2027-01-07
archive after 2 years
offsite after 5 years

contract acme signed 2015-03-01 keep 7 years
  amendment acme-prices signed 2023-06-15 keep 7 years

contract birch signed 2016-05-10 keep 6 years
  hold lee-v-birch placed 2021-11-04

contract cedar signed 2017-09-30 keep 7 years
  hold cedar-claim placed 2025-02-03
