root,underlying,deliverable
ACME1,ACME,150 ACME
ACME2,BOLT,40 BOLT + 310.00 USD
