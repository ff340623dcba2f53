core,celsius,time
node1-cpu0,74,2027-01-06T12:00:00Z
node1-cpu1,61,2027-01-06T12:00:00Z
node1-cpu0,78,2027-01-06T12:01:00Z
node1-cpu1,61.5,2027-01-06T12:01:00Z
node1-cpu0,83,2027-01-06T12:02:00Z
node1-cpu1,61,2027-01-06T12:02:00Z
