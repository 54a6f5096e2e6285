
1231830124 13602 26 2 4466
