north,1
south,3
