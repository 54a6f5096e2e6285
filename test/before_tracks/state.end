
2493676628 20802 31 5 7149
