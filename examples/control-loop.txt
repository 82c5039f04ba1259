# A control loop reads the tension, computes, and then trims the speed. Times are in milliseconds.
#
# name  period  deadline  running time
trim         8         8     1  after pid
pid          8         8     2  after read
read         8         4     1  offset 2
steam        8         8     3
