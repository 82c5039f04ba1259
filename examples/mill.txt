# The controller of a paper machine. Times are in microseconds.
#
# name            period  deadline  running time
web-tension         2000      2000     300
sheet-break         4000      3000     250   # cut the web before it wraps a roll
wire-speed          5000      5000     400
press-speed         5000      5000     400
reel-speed          5000      7000     350
headbox-pressure   10000     10000     900
dryer-steam        20000     20000    3500
moisture-scan      20000     30000    2600
operator-panel     20000     20000    1200
