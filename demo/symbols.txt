ACME:2027-02-19:P:40.000
ACME1:2027-01-15:P:42.500
BOLT:2027-01-15:C:7.125
ACME:2027-01-15:C:42.500
ACME:2027-01-15:C:40.000
ACME2:2027-01-15:C:40.000
ACME:2027-02-30:C:40.000
ACME:2027-01-15:P:40.000
ACME3:2027-01-15:C:40.000
BOLT:2027-01-15:P:7.125
