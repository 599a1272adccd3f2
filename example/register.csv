holder,shares
ann,60
bob,150
cy,500
dee,1000
eve,400
flo,300
gus,200
