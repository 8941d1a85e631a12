
3925901780 22660 39 2 5585
