
65964520 1731 7 2 1462
