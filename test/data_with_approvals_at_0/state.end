
1806547150 4833 18 2 2082
