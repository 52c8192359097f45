Ann,north,5
Bo,north,4
Cy,south,2
