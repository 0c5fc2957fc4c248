
1096576296 5704 11 2 3902
