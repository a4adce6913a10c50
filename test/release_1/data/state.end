
3476871332 10127 22 2 4095
