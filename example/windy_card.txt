leg         km  limit  km/h  seconds        time      Wh   joules   wind  note
start    0.000      -     -        -  1/08:00:00  2000.0  7200000      -
drive    6.000     60  60.0      360  1/08:06:00  1977.1  7117560    9.9  Harbor Town
drive   46.000    110  72.6     1982  1/08:39:02  1618.1  5825296    9.9
drive   58.000     90  74.2      582  1/08:48:44  1233.8  4441882    5.0  the pass
drive   73.000     80  80.0      675  1/08:59:59  1375.2  4950832    5.0  the descent
drive  128.000    110  69.3     2856  1/09:47:35  1044.3  3759669   20.8
stop   128.000      -     -     1800  1/10:17:35  1231.7  4434299      -  Wells control stop
drive  188.000    130  69.4     3111  1/11:09:26   502.3  1808615   20.8
drive  248.000     80  78.1     2763  1/11:55:29   338.8  1219748   -4.1
drive  252.000     50  50.0      288  1/12:00:17   384.4  1383908   -4.1  Salt Creek
drive  322.000    130  84.9     2968  1/12:49:45   300.3  1081172  -18.5
drive  330.000     60  60.0      480  1/12:57:45   371.7  1338452  -18.5  the finish
# Finish at 1/12:57:45 with 371.7 Wh.
