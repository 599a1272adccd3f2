price,offered,bought,cost,factor,chosen
9.00,200,200,1800.00,100.0000,false
9.50,335,335,3182.50,100.0000,false
9.75,585,585,5703.75,100.0000,false
10.00,1660,1060,10600.00,100.0000,true
10.50,1960,960,10080.00,100.0000,false
