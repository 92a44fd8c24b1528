unit,tenant,jurisdiction
A-101,Ann Lee,northland
A-102,Bo Diaz,northland
B-201,Cy Park,southport
B-202,Di Shah,southport
B-203,Ed Moss,southport
C-301,Flo Webb,eastvale
