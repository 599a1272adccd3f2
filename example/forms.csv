form,holder,shares,ask,minimum
1,ann,60,9.50,
2,bob,75,9.50,
3,bob,75,10.00,
4,cy,250,9.75,100
5,dee,600,10.00,500
6,eve,400,10.00,400
7,flo,300,10.50,
8,gus,200,9.00,
