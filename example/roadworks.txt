#         from  to   limit
roadworks  50   55   60
roadworks 245  250   70
