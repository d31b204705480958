
70854623 43705 237 2 4046
