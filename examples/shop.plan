name-server ns lag=30m
address shop.ie lifetime=1d on=ns
site shop web=shop.ie mail=shop.ie move=2d
