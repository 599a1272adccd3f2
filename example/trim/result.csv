form,holder,priority,minimum,pro_rata,outcome,sold,returned,price,paid,trimmed
1,ann,false,,200,accepted,200,0,10.50,2100.00,100
2,ann,false,,300,accepted,300,0,10.50,3150.00,0
3,ann,false,,0,void,0,0,,0.00,200
