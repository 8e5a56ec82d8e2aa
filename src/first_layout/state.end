
2878420949 4527 13 2 3858
