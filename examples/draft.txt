# Booked on the hour and the half hour, as the office always has.
09:30 checkup
09:30 filling
10:00 checkup
10:00 root-canal
10:30 checkup
10:30 first-visit
11:00 checkup
11:00 filling
11:00 filling
11:30 checkup
11:30 extraction
12:00 checkup
12:30 checkup

14:30 checkup
14:30 root-canal
15:00 checkup
15:00 first-visit
15:30 checkup
15:30 filling
16:00 checkup
16:00 extraction
16:30 checkup
17:00 filling
17:00 checkup
17:30 root-canal
17:30 checkup
18:00 filling
18:00 checkup
