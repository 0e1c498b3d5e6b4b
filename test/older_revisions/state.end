
4028454754 13475 22 2 9098
