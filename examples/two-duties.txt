# name  period  deadline  running time
tension      4         4     1
steam        8         8     5
