form,holder,priority,minimum,pro_rata,outcome,sold,returned,price,paid
1,ann,true,,60,accepted,60,0,10.00,600.00
2,bob,false,,46,accepted,75,0,10.00,750.00
3,bob,false,,46,accepted,75,0,10.00,750.00
4,cy,false,100,156,minimum_met,250,0,10.00,2500.00
5,dee,false,500,375,withdrawn,0,600,,0.00
6,eve,false,400,250,drawn,400,0,10.00,4000.00
7,flo,false,,0,above_price,0,300,,0.00
8,gus,false,,125,accepted,200,0,10.00,2000.00
