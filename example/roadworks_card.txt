leg         km  limit  km/h  seconds        time      Wh   joules  note
start    0.000      -     -        -  1/08:00:00  2000.0  7200000
drive    6.000     60  60.0      360  1/08:06:00  1987.5  7155000  Harbor Town
drive   46.000    110  81.3     1771  1/08:35:31  1617.0  5821437
drive   58.000     60  60.0      720  1/08:47:31  1290.8  4647117  the pass
drive   73.000     80  80.0      675  1/08:58:46  1441.8  5190492  the descent
drive  128.000    110  81.9     2416  1/09:39:02  1138.8  4099758
stop   128.000      -     -     1800  1/10:09:02  1379.5  4966250  Wells control stop
drive  188.000    130  81.3     2655  1/10:53:17   746.0  2685605
drive  248.000     70  69.9     3086  1/11:44:43   529.3  1905711
drive  252.000     50  50.0      288  1/11:49:31   572.8  2062095  Salt Creek
drive  322.000    130  81.7     3081  1/12:40:52   300.6  1082337
drive  330.000     60  60.0      480  1/12:48:52   351.8  1266657  the finish
# Finish at 1/12:48:52 with 351.8 Wh.
