#    from  to   km/h  from
wind   0   100  10    180
wind 100   250  24    150
wind 250   330  18.5   20
