string,owner,phone,bends
A1,Ann,555-0101,0 0; 400 0; 600 100
A2,Ann,555-0101,0 500; 300 500
B1,Bo,555-0102,100 -100; 100 300
B2,Bo,555-0102,700 0; 700 400
C1,Cara,555-0103,0 200; 300 250
C2,Cara,555-0103,250 0; 350 0; 350 -200
D1,Dev,555-0104,200 400; 200 600
D2,Dev,555-0104,500 -100; 500 200
