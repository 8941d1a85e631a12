
1035667177 15214 25 2 5466
