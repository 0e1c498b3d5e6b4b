
2996320466 11819 18 2 8970
