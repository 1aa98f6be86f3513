
99699744 7094 11 2 4126
