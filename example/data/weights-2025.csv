north,2
south,2
