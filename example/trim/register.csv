holder,shares
ann,500
