line,bends
North,0 700; 600 700
Gully,401 -1; 600 -1
Long,50 -50; 50 400
East,800 0; 800 300
Corner,750 100; 900 100
