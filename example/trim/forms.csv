form,holder,shares,ask,minimum
1,ann,300,10.50,
2,ann,300,9.00,
3,ann,200,11.00,
