
1629215489 15383 26 2 4521
