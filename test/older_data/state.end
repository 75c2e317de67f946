
3308144217 21244 28 2 9734
