
3504340651 11912 34 2 4593
