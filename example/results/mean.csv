mean,3.00
