
3348188373 14454 25 2 5174
