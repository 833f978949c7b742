# Two slow calls are made just before an outage. Their replies arrive after the cool-down.
0 start 1
10 start 2

# The outage opens both breakers.
100 start 3
110 fail 3
200 start 4
210 fail 4
300 start 5
310 fail 5
400 start 6
410 fail 6

# The old breaker takes these for successful trials, though the service is still down.
1500 ok 1
1510 ok 2

1600 start 7
1610 fail 7
1700 start 8
1710 fail 8
