Ann,555-0100
Bo,555-0101
Cy,555-0102
