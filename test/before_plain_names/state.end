
2778145377 13696 5 3 13329
