lamp,400,410,420,430,440,450,460,470,480,490,500,510,520,530,540,550,560,570,580,590,600,610,620,630,640,650,660,670,680,690,700
daylight,82.75,91.49,93.43,86.68,104.86,117.01,117.81,114.86,115.92,108.81,109.35,107.80,104.79,107.69,104.41,104.05,100.00,96.33,95.79,88.69,90.01,89.60,87.70,83.29,83.70,80.03,80.21,82.28,78.28,69.72,71.61
halogen,14.71,17.68,20.99,24.67,28.70,33.09,37.81,42.87,48.24,53.91,59.86,66.06,72.50,79.13,85.95,92.91,100.00,107.18,114.44,121.73,129.04,136.35,143.62,150.84,157.98,165.03,171.96,178.77,185.43,191.93,198.26
showroom,4.14,5.54,12.73,28.73,39.00,28.73,12.78,6.72,11.69,18.01,11.55,5.19,4.77,20.38,82.14,82.14,20.38,4.72,4.19,9.04,45.11,101.56,71.36,17.53,4.79,4.01,4.00,4.00,4.00,4.00,4.00
