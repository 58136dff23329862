
3476763372 26721 11 2 5784
