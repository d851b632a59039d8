leg         km  limit  km/h  seconds        time      Wh   joules  note
start    0.000      -     -        -  1/08:00:00  2000.0  7200000
drive    6.000     60  60.0      360  1/08:06:00  1987.5  7155000  Harbor Town
drive   46.000    110  78.3     1839  1/08:36:39  1650.3  5941260
drive   58.000     90  78.5      550  1/08:45:49  1264.4  4551960  the pass
drive   73.000     80  80.0      675  1/08:57:04  1415.3  5095335  the descent
drive  128.000    110  78.6     2516  1/09:39:00  1161.8  4182631
stop   128.000      -     -     1800  1/10:09:00  1402.7  5049871  Wells control stop
drive  188.000    130  78.5     2750  1/10:54:50   811.4  2921371
drive  248.000    130  78.1     2763  1/11:40:53   433.7  1561474
drive  252.000     50  50.0      288  1/11:45:41   477.1  1717858  Salt Creek
drive  322.000    130  77.9     3232  1/12:39:33   300.3  1081154
drive  330.000     60  60.0      480  1/12:47:33   351.5  1265474  the finish
# Finish at 1/12:47:33 with 351.5 Wh.
