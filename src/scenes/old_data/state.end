
1137463651 1935 8 2 1463
