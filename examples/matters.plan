# Lee's dispute is placed just as two disposals begin, and one more contract joins it later.
until 2022-06-01
archive after 2 years
offsite after 5 years
delay 3 to 3 days

contract acme signed 2020-01-10 keep 10 years
  party lee
  amendment acme-prices signed 2021-06-01 keep 2 years
  amendment acme-renewal signed 2025-01-01 keep 2 years
contract birch signed 2015-03-01 keep 7 years
  party lee
  amendment birch-term signed 2021-01-15 keep 1 year
contract cedar signed 2015-02-28 keep 7 years
  party lee
contract dune signed 2021-02-01 keep 7 years
contract elm signed 2021-02-01 keep 7 years

matter lee placed 2022-03-05
  covers party lee
  covers contract dune from 2022-05-30
