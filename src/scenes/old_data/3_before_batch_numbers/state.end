
1116796423 9472 14 2 4414
