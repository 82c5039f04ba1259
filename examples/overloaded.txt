# The controller is idle much of the time, but too much is due in the first 4 ms.
#
# name            period  deadline  running time
web-tension         2000      2000     300
sheet-break         4000      3000     250
press-speed         5000      4000     400
dryer-steam        20000      4000    3000
moisture-scan      20000     30000    2600
