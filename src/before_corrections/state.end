
1739980359 30324 49 2 4949
