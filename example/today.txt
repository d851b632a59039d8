start 08:00
deadline 17:00
charge 2000

#   from  to     W/m²
sun 08:00 09:00  420
sun 09:00 10:00  640
sun 10:00 11:30  250   # a band of cloud
sun 11:30 14:00  950
sun 14:00 17:00  600
