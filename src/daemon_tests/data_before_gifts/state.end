
3199873801 3636 11 2 2335
